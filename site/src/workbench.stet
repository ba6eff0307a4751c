// The workshop's screen: the bag that's being sewn, and the panels around it.
import icons { Icon }
import ./commands
import ./controls { ShareButton }
import ./hand
import ./inspector { Inspector }
import ./sewing_table { SewingTable }
import ./toolbox { Guidance, Toolbox }
import ./workshop

pub view Workbench(id: Int) {
  <Label/>
  <Toolbox/>
  <div class="scene">
    <SewingTable/>
    if workshop.refusal is some(reason) { <p class="refusal" role="alert">{reason}</p> }
  </div>
  <section id="details" class="panel details" aria-label="What's chosen" tabindex="-1">
    if hand.chosen is some(handle) { <Inspector handle={handle}/> } else { <Guidance/> }
  </section>
  <div class="controls">
    <button disabled={not workshop.can_undo} on.click={commands.run(:undo)}>
      <Icon name={icons.undo_2}/>"Undo"
    </button>
    <button
      class="redo"
      aria-label="Redo"
      data-tip="Redo"
      disabled={not workshop.can_redo}
      on.click={commands.run(:redo)}
    >
      <Icon name={icons.redo_2}/>
    </button>
    <button on.click={commands.run(:flip)}><Icon name={icons.flip_vertical_2}/>"Flip"</button>
    <ShareButton source={:shelf(id)}/>
    <button class="primary" on.click={commands.run(:try_it)}>
      <Icon name={icons.play}/>"Try it"
    </button>
  </div>
}

view Label() {
  <section class="panel label" aria-label="Workshop">
    <h2>"Workshop"</h2>
    <input
      aria-label="Name"
      placeholder="Name"
      autocomplete="off"
      value={workshop.name}
      on.input={workshop.type_name(value)}
      on.blur={_ = workshop.finish_typing()}
      on.keydown.enter={_ = workshop.finish_typing()}
    />
    <p id="standing" class.draft={workshop.puzzle.is_draft()} role="status">
      if workshop.puzzle.is_draft() { "Draft" } else { "Par {workshop.puzzle.par()}" }
    </p>
    <textarea
      aria-label="Tip"
      placeholder="A tip for the player, if you like"
      value={workshop.tip}
      on.input={workshop.type_tip(value)}
      on.blur={_ = workshop.finish_typing()}
      on.keydown.enter.prevent={_ = workshop.finish_typing()}
    ></textarea>
  </section>
}
