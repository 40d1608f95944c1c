// Where a side changes its mind about what it has ruled out.
import ../../share/ruling_out { Position }
import ../../share/terms { Term }
import ./choice_label { ChoiceLabel }
import ./parts { OnlyYou }

// Has a box for each of `asked`, which the reader has ruled out.
pub view AfterAll(terms: [Term], asked: [Position], edit ticked: List<Position>) {
  if not asked.is_empty() {
    <div class="private after-all" data-never-store="">
      <OnlyYou/>
      for clash in asked key "{clash.term} {clash.choice}" {
        <label>
          <input
            type="checkbox"
            checked={@ticked.has(clash)}
            on.change={
              if checked { @ticked.push(clash) } else { @ticked.retain(it => it != clash) }
            }
          />
          <span>"I can do " <ChoiceLabel terms={terms} position={clash}/> " after all"</span>
        </label>
      }
    </div>
  }
}
