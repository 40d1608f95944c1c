// Where a side changes its mind about what it has ruled out.
import ../../share/ruling_out { Position, clashes }
import ../../src/negotiations { Detail }
import ./parts { OnlyYou }

// Has a box for each choice in `picks` that the reader has ruled out.
pub view AfterAll(deal: Detail, picks: [Int], edit ticked: List<Position>) {
  live asked = clashes(picks, deal.my_ruled_out)

  if not @asked.is_empty() {
    <div class="private after-all" data-never-store="">
      <OnlyYou/>
      for clash in @asked key "{clash.term} {clash.choice}" {
        <label>
          <input
            type="checkbox"
            checked={@ticked.has(clash)}
            on.change={
              if checked { @ticked.push(clash) } else { @ticked.retain(it => it != clash) }
            }
          />
          "I can do {clash.label(deal.agenda.terms)} after all"
        </label>
      }
    </div>
  }
}
