// Gives out a bag's link, and opens the link that the page was sent to. The bag is in the link's
// fragment, which no server ever sees.
import browser
import icons { Icon }
import router
import widgets/toasts
import ./commands
import ./keeping
import ./parcel
import ./puzzle { Puzzle }

task open_link {
  restart on router.fragment()

  text = router.fragment()
  if text.is_empty() { return }

  // Otherwise a reload would bring back a bag that has been deleted, or say the same thing again.
  router.replace("/")

  puzzle = parcel.unwrap(text) catch refusal {
    toasts.show(refusal.reason(), kind: :error, duration: 20s)
    return
  }

  commands.run(:open(:shelf(keeping.receive(puzzle))))
}

pub view ShareLink(puzzle: Puzzle) {
  var origin = window.origin
  var notice = ""
  live wrapped = parcel.wrap(puzzle)

  action copy_link(text: Text) {
    skip if running

    is_copied = await Clipboard.write(text)
    @notice = if is_copied {
      "Copied."
    } else {
      "This browser wouldn't copy it. Select it, and copy it yourself."
    }
  }

  if @wrapped is some(text) {
    link = "{@origin}/#{text}"
    <p>
      "This link holds all of “{puzzle.name}” as it is now, with its par of {puzzle.par()}. Send it to a friend."
    </p>
    <textarea aria-label="Link" readonly rows="4" value={link}></textarea>
    <footer>
      <p role="status">{@notice}</p>
      <button class="primary" autofocus on.click={copy_link(link)}>
        <Icon name={icons.link}/>"Copy link"
      </button>
    </footer>
  } else {
    <p role="alert">
      "This bag's par can't be confirmed, so it has no link. Copy it, and win the copy."
    </p>
  }
}
