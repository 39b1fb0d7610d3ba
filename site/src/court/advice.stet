// A hint, as the clerk whispers it.
import ../play/hint { Hint }
import ../rules/plots { plot_name }
import ../rules/solver { Argument, Refutation }
import ../words/reasoning { explain_absurdity, explain_move, explain_step }
import ../words/village { full_name }

pub view Advice(hint: Hint) {
  <div class="advice">
    match hint {
      :wrong_plot(plot) => "I’d look again at {plot_name(plot)}. It isn’t as you have it."
      :wrong_mark(witness) => "I’d look again at your mark on {full_name(witness)}."
      :argument(:plain(step)) => "{explain_step(step)}"
      :argument(:cross_examination(refutation)) => <RefutationSteps refutation={refutation}/>
      :tip_off(
        plot, shade,
      ) => "Between ourselves, I went and looked. {plot_name(plot)} is {shade.name}."
      :finished => "There’s nothing left to find. Rest your case."
    }
  </div>
}

view RefutationSteps(refutation: Refutation) {
  <p>"Suppose that {full_name(refutation.witness)} is {refutation.supposed.name}."</p>
  <ol>
    for at, step in refutation.chain key at { <li>{explain_step(step)}</li> }
  </ol>
  <p>
    "That breaks a rule: {explain_absurdity(refutation.absurdity)} "
    <b>{explain_move(Argument.cross_examination(refutation).move())}</b>
  </p>
}
