// The dog's size, what the fence is built from, and the prices.
import widgets/toasts
import ../rules/prices { Price, Ware }
import ../rules/reshaping
import ../rules/settings { Bag, Dimension, Settings }
import ../rules/spacing { Style }
import ../rules/units { Units, inch }
import ../state/workspace
import ./length_field { LengthField }

table DogSize | label: Str | inches: Int {
  toy         | "Toy"      | 2
  small       | "Small"    | 3
  medium      | "Medium"   | 4
  large       | "Large"    | 6
}

fn DogSize.safe_gap(self, system: Units) -> Int {
  @inches * if system == :metric { 25 } else { inch }
}

pub view SettingsForm(chosen: Settings) {
  <section class="sheet settings" aria-label="Settings">
    <header><h2>"Your dog"</h2></header>
    <div class="fields">
      <label>
        "Dog's name"
        <input
          maxlength="30"
          value={chosen.dog_name}
          on.change={workspace.change(it => it.settings.dog_name = value)}
        />
      </label>
      <DimensionField chosen={chosen} dimension={:safe_gap}/>
      <div class="segmented" role="group" aria-label="Dog's size">
        for size in DogSize.all {
          gap = size.safe_gap(workspace.system)
          <button
            aria-pressed={chosen.safe_gap == gap}
            on.click={workspace.change(it => it.settings.safe_gap = gap)}
          >
            {size.label}
          </button>
        }
      </div>
      <small>
        "The sizes are rough guides. Stay under the width of your dog's head, and go smaller for a digger."
      </small>
    </div>
    <header><h2>"Your fence"</h2></header>
    <Materials chosen={chosen}/>
    <header><h2>"Your prices"</h2></header>
    <div class="fields">
      for ware in Ware.all { <PriceField ware={ware} price={chosen.prices.at(ware)}/> }
    </div>
  </section>
}

view Materials(chosen: Settings) {
  <div class="fields">
    <div class="segmented" role="group" aria-label="Spacing">
      for style in Style.all {
        <button
          aria-pressed={chosen.style == style}
          on.click={workspace.change(it => it.settings.style = style)}
        >
          {style.label}
        </button>
      }
    </div>
    for dimension in Dimension.all {
      if dimension != :safe_gap { <DimensionField chosen={chosen} dimension={dimension}/> }
    }
    <label>
      "Concrete bag"
      <select value={chosen.bag} on.change={workspace.change(it => it.settings.bag = value)}>
        for bag in Bag.all {
          if bag.units == workspace.system { <option value={bag.name}>{bag.label}</option> }
        }
      </select>
    </label>
    <Switch
      label="Gravel boards under unsafe gaps"
      is_on={chosen.uses_boards}
      on.flip={workspace.change(it => it.settings.uses_boards = value)}
    />
    <Switch
      label="Narrower bays on slopes"
      is_on={chosen.narrows_bays}
      on.flip={workspace.change(it => it.settings.narrows_bays = value)}
    />
    <Switch
      label="Sills under gates"
      is_on={chosen.uses_sills}
      on.flip={workspace.change(it => it.settings.uses_sills = value)}
    />
    <Switch
      label="Round post marks"
      is_on={chosen.rounds_marks}
      on.flip={workspace.change(it => it.settings.rounds_marks = value)}
    />
  </div>
}

view Switch(label: Str, is_on: Bool, on.flip: Bool) {
  <label class="whole-row">
    <input type="checkbox" role="switch" checked={is_on} on.change={on.flip(checked)}/>
    {label}
  </label>
}

view DimensionField(chosen: Settings, dimension: Dimension) {
  <LengthField
    label={dimension.label}
    length={chosen.at(dimension)}
    scale={dimension.scale}
    on.enter={workspace.change(
      draft => reshaping.resize(edit draft, it => it.settings.at(dimension) = value)
    )}
  />
}

// The field goes back to `price` if what's typed is turned down.
view PriceField(ware: Ware, price: Price?) {
  fn enter(typed: Str) {
    entered = prices.read(typed)
    if entered is none and not typed.is_blank() {
      rule = "Type a number from 0 to 99999.99, with two decimals at most."
      toasts.show("“{typed}” isn't a price. {rule}", kind: :warning)
    } else {
      workspace.change(it => it.settings.prices.set(ware, entered))
    }
  }

  unit = if workspace.system == :metric { "meter" } else { "foot" }
  text: Text = price?.text() else ""

  <label>
    if ware == :post { "Post price per {unit}" } else { "{ware.label} price" }
    <input inputmode="decimal" autocomplete="off" value={text} on.change={enter(value)}/>
  </label>
}
