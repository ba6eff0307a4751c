// The card that says how a raid ended.
import ./art/stars { Stars }
import ./commands
import ./item { Kind }
import ./progress
import ./puzzle { culprit }
import ./puzzles { puzzles }
import ./raid
import ./records { stars_for }
import ./trial { Snag, highest_par, snag_in }

pub view Verdict() {
  if raid.attempt.tugs == 0 and snag_in(raid.bag) is some(snag) {
    <Spilled snag={snag}/>
  } else if culprit(raid.bag) is some(kind) {
    <Caught kind={kind}/>
  } else if raid.outcome == :feast {
    <Feast tugs={raid.attempt.tugs} par={raid.puzzle.par()}/>
  }
}

// This is for a bag that was received by an earlier version of the game, which missed a slow spill.
view Spilled(snag: Snag) {
  <section class="panel verdict" role="alert">
    <h2>"This bag spills"</h2>
    <p>{snag.reason()}</p>
    <footer>
      <button autofocus on.click={commands.run(:sew_from(raid.puzzle))}>"Mend a copy"</button>
    </footer>
  </section>
}

view Caught(kind: Kind) {
  <section class="panel verdict" role="alert">
    <h2>"Busted!"</h2>
    <p>"The {kind.label.lower_ascii()} fell out and woke the camper."</p>
    <footer>
      <button on.click={commands.run(:restart)}>"Start over"</button>
      <button class="primary" autofocus on.click={commands.run(:undo)}>"Take it back"</button>
    </footer>
  </section>
}

view Feast(tugs: Int, par: Int) {
  live took = "That took {tugs.with_noun("tug", "tugs")}"

  <section class="panel verdict" role="alert">
    match raid.reward {
      :stars => {
        <div class="rating"><Stars count={stars_for(tugs, par)}/></div>
        <h2>
          if tugs <= par { "A perfect heist!" } else { "Delicious!" }
        </h2>
        <p>"{@took}, and par is {par}."</p>
      }
      :too_long_for_par => {
        <h2>"Delicious!"</h2>
        <p>"{@took}. A par takes a win in {highest_par} or fewer."</p>
      }
      :not_kept => {
        <h2>"Delicious!"</h2>
        <p>"This bag has since been changed or deleted, so the win isn't kept."</p>
      }
    }
    match raid.source {
      :stock(number) => <Onward number={number}/>
      :shelf(_) => <footer>
        <button autofocus on.click={commands.run(:restart)}>"Play again"</button>
      </footer>
    }
  </section>
}

view Onward(number: Int) {
  live next: Int? = if number + 1 < puzzles.size { number + 1 } else { progress.first_unraided }

  if @next is none {
    <p>"You've raided every bag, for {progress.total_stars} of {3 * puzzles.size} stars."</p>
  }
  <footer>
    <button autofocus={@next is none} on.click={commands.run(:restart)}>"Play again"</button>
    if @next is some(next) {
      <button class="primary" autofocus on.click={commands.run(:open(:stock(next)))}>
        "Next bag"
      </button>
    }
  </footer>
}
