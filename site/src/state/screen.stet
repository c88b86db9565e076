// How much room the two drawings have. Each is scaled to fit by its viewBox, so these only need to
// be near what style.css gives them, for their labels to come out at a good size.

pub data Frame { width: F64, height: F64 }

var size = Window.size()

task follow_window {
  loop {
    await Window.wait_for(["resize"])
    @size = Window.size()
  }
}

live full_width = F64(@size.0.clamp(300, 1700) - 34)

pub live yard = Frame {
  width: if @size.0 >= 900 { @full_width - 352.0 } else { @full_width },
  height: F64((@size.1 - 440).clamp(340, 600)),
}

pub live side = Frame { width: @full_width, height: F64((@size.1 * 3 / 10).clamp(230, 320)) }
