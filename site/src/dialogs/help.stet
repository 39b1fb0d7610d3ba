// The rules in full, with a picture for each.
import widgets/shortcuts
import ../art/animals { GoatShed, Sty }
import ../art/people { Person }
import ../art/plants { AppleTree, TornLeaves }
import ../play/commands { commands }
import ../rules/plots { Spot }
import ../rules/witness { Count, Villager, Witness }
import ./frame { Frame }

fn model(who: Villager, count: Count) -> Witness {
  Witness { who, post: Spot { column: -1, row: 0 }, gaze: :lantern, sees: [], count }
}

pub view Help(on.close) {
  <Frame title="How to play" on.close={on.close()}>
    <ul class="laws">
      <li>
        <div class="figures">
          <Person witness={model(5, 3)} mark={:unmarked}/>
          <svg viewBox="-52 -54 104 108" aria-hidden="true"><AppleTree/></svg>
        </div>
        <p>
          <b>"Each witness counts the trampled plots in their view."</b>
          " An arrow looks along a line, as far as a tree or the fence. A lantern lights the nearest plots, three across and two deep."
        </p>
      </li>
      <li>
        <div class="figures">
          <Person witness={model(0, 3)} mark={:reliable}/>
          <Person witness={model(1, 2)} mark={:mistaken}/>
        </div>
        <p>
          <b>"In each household, exactly one count is off, by exactly one."</b>
          " A household dresses alike. A count that can’t be right makes its witness sweat, but the judge objects only when it can’t be that household’s one mistake."
        </p>
      </li>
      <li>
        <svg viewBox="-52 -52 204 104" aria-hidden="true">
          <path d="M0 0h100" stroke="#654126" stroke-width="84" stroke-linecap="round"/>
          <TornLeaves/>
          <g transform="translate(100 0) rotate(110)"><TornLeaves/></g>
        </svg>
        <p>
          <b>"The damage is a single patch."</b>
          " Its plots join side to side, and corners don’t count."
        </p>
      </li>
      <li>
        <svg viewBox="-52 -56 208 112" aria-hidden="true">
          <Sty mood={:worried}/>
          <g transform="translate(104 0)"><GoatShed mood={:calm}/></g>
        </svg>
        <p>
          <b>"It reaches the plot by the sty or the plot by the shed, but not both."</b>
          " The sty convicts the pig, and the shed clears it. Shade the patch, and rest your case."
        </p>
      </li>
    </ul>
    <div class="controls">
      <div>
        <h3>"In the garden"</h3>
        <p>
          "Press or drag to shade plots, and press again to rub out. Right-click for the other brush. With the keyboard, the arrows move, T tramples and S spares."
        </p>
        <p>
          "Press a witness to call them, and again to mark them. Marks are your own notes, and one turns into a question mark if the shading rules it out."
        </p>
      </div>
      <shortcuts.Sheet commands={commands}/>
    </div>
    <div class="pencil-help">
      <h3>"Cross-examining in pencil"</h3>
      <p>
        "Call an unmarked witness, and press " <strong>"Suppose reliable"</strong> " or "
        <strong>"Suppose mistaken"</strong>
        ". All that you had before is ink, and is locked. New shading and marks go in pencil, with dashed edges, and the court says if the two together break a rule. You can’t begin while your notes already break one."
      </p>
      <p>
        <strong>"Withdraw"</strong> " rubs out the pencil, and " <strong>"Keep"</strong>
        " turns it to ink. While a rule is broken, " <strong>"Conclude"</strong>
        " withdraws and gives the witness the opposite mark. The court doesn’t check that your steps were forced."
      </p>
      <p>
        "Supposing never costs a star. Hints look only at your ink, and one that begins “Suppose” offers "
        <strong>"Show me"</strong> ", which pencils in its argument."
      </p>
    </div>
  </Frame>
}
