// The courtroom, and whatever the court has to say just now.
import ../art/courtroom { Courtroom }
import ../play/moods { goat_mood, pig_mood }
import ../play/trial { Trial }
import ../rules/evidence { Objection }
import ../words/rulings { explain_objection }

pub view Bench(edit trial: Trial, lesson: Str) {
  objections = @trial.objections()

  <section class="bench" aria-label="The court">
    <div class="picture">
      <Courtroom
        pig={pig_mood(@trial)}
        goat={goat_mood(@trial)}
        is_stern={not objections.is_empty()}
      />
    </div>
    <div class="speech" role="status">
      if not objections.is_empty() {
        <Objections objections={objections}/>
      } else {
        <p>{lesson}</p>
      }
    </div>
  </section>
}

view Objections(objections: [Objection]) {
  <h2 class="objecting">"Objection!"</h2>
  for at, objection in objections key at { <p class="objection">{explain_objection(objection)}</p> }
}
