// The selected piece's measurements, and the fields that change it.
import icons { Icon }
import ../rules/fence { Fence }
import ../rules/pieces { Piece }
import ../state/workspace
import ./piece_forms {
  CornerForm, FreePostForm, GateForm, PanelFacts, PinForm, RunForm, SpotForm, TreeForm,
}

pub view Inspector(built: Fence, piece: Piece) {
  system = built.plan.units

  <section class="inspector" aria-label="Selection">
    <header>
      <h2>{piece.name(built)}</h2>
      if piece.removal(built.plan) is some(label) {
        <button class="ghost small" on.click={workspace.remove_selected()}>{label}</button>
      }
      <button class="ghost icon small" aria-label="Deselect" on.click={workspace.select(none)}>
        <Icon name={icons.x}/>
      </button>
    </header>
    <div class="fields">
      match piece {
        :corner(index) => <CornerForm built={built} index={index}/>
        :run(index) => <RunForm built={built} index={index}/>
        :gate(index) => <GateForm built={built} index={index}/>
        :pin(index) => <PinForm built={built} index={index}/>
        :tree(index) => <TreeForm built={built} index={index}/>
        // One form draws both, so that a new height keeps its field as it joins the plan.
        :spot(_) | :new_spot(_) => if piece.as_height() is some(asked) {
          <SpotForm built={built} asked={asked}/>
        }
        :free_post(index) => <FreePostForm built={built} index={index}/>
        :panel(index) => <PanelFacts built={built} index={index}/>
      }
    </div>
    if piece.post(built) is some(post) {
      upright = built.posts[post].upright
      <p>
        "This post is {system.long(upright.length())} long, with {system.long(upright.depth())} buried."
      </p>
    }
  </section>
}
