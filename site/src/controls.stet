// The buttons of play, and the menu that the workshop shares.
import icons { Icon }
import ./attempt { Source }
import ./commands { run }
import ./keeping
import ./raid
import ./sound

pub view Controls() {
  <div class="controls">
    <button disabled={not raid.can_undo} on.click={run(:undo)}>
      <Icon name={icons.undo_2}/>"Undo"
    </button>
    <button disabled={raid.attempt.tugs == 0} on.click={run(:restart)}>
      <Icon name={icons.rotate_ccw}/>"Restart"
    </button>
    <button disabled={not raid.is_ready or raid.puzzle.is_draft()} on.click={run(:hint)}>
      <Icon name={icons.lightbulb}/>"Hint"
    </button>
    <button class="packed" aria-label="Packing list" on.click={run(:show(:packing))}>
      <Icon name={icons.clipboard_list}/>
    </button>
    if keeping.own_bag(raid.source) is some(bag) {
      <div class="own-bag">
        if bag.origin == :made {
          <button on.click={run(:sew(bag.id))}><Icon name={icons.scissors}/>"Workshop"</button>
        }
        <ShareButton source={raid.source}/>
      </div>
    }
  </div>
}

// A draft has no link.
pub view ShareButton(source: Source) {
  live has_par = keeping.puzzle_of(source) is some(puzzle) and not puzzle.is_draft()

  <button disabled={not @has_par} on.click={run(:show(:link(source)))}>
    <Icon name={icons.share_2}/>"Share"
  </button>
}

pub view Menu() {
  <div class="menu">
    <button on.click={run(:show(:bags))}><Icon name={icons.backpack}/>"Bags"</button>
    <button
      class="icon"
      aria-label={if sound.is_on { "Mute" } else { "Unmute" }}
      on.click={run(:mute)}
    >
      <Icon name={if sound.is_on { icons.volume_2 } else { icons.volume_x }}/>
    </button>
    <button class="icon" aria-label="How to play" on.click={run(:show(:help))}>
      <Icon name={icons.circle_question_mark}/>
    </button>
  </div>
}
