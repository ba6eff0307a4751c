// The things that can be added to a bag, and the panel that says what to do next.
import ./alterations { Tool }
import ./art/item_art { ItemArt }
import ./commands
import ./item { Kind }
import ./needle
import ./workshop

pub view Toolbox() {
  <section class="panel toolbox" aria-label="Things to add">
    for i, tool in commands.tools key i {
      <button
        aria-label="Add {tool.label().lower_ascii()}"
        data-tip={tool.label()}
        data-tip-keys="{i + 1}"
        aria-pressed={needle.tool == tool}
        on.click={commands.run(:pick(tool))}
      >
        <svg viewBox="-43 -43 86 86" aria-hidden="true">
          match tool {
            :item(kind) => <g transform="scale({scale_of(kind)})"><ItemArt kind={kind}/></g>
            :zipper => {
              <path class="tape" d="M -32 26 L 32 -26"/>
              <path class="teeth" d="M -32 26 L 32 -26"/>
              <circle class="ring" cx="20" cy="22" r="12"/>
            }
            :stitches => {
              <path class="seam" d="M -32 26 L 32 -26"/>
              <path class="thread" d="M -32 26 L 32 -26"/>
            }
          }
        </svg>
        <span>{tool.label()}</span>
      </button>
    }
  </section>
}

// The small things are drawn larger than life, but still smaller than the large ones.
fn scale_of(kind: Kind) -> F64 { (82.0 / F64(kind.width)).sqrt() }

pub view Guidance() {
  match needle.tool {
    none => <p>
      if workshop.puzzle.is_draft() {
        "Pick something to add, or drag what's there. Then try the bag, and win it, to give it a par and a link."
      } else {
        "This bag is ready to share. Changing a seam or an item makes it a draft again."
      }
    </p>
    some(tool) => {
      <p role="status">
        if tool is :item(kind) {
          "Tap where the {kind.label.lower_ascii()} goes, or use the arrows and Enter."
        } else {
          "Tap two to five points, or use the arrows and Enter. Then finish it."
        }
      </p>
      <div class="actions">
        <button on.click={commands.run(:dismiss)}>"Cancel"</button>
        if tool is not :item(_) {
          <button class="primary" disabled={needle.pins.size < 2} on.click={_ = needle.finish()}>
            "Finish"
          </button>
        }
      </div>
    }
  }
}
