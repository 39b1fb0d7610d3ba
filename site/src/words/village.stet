// Who lives in the village. Everyone's name begins with their household's letter.
import ../rules/witness { Witness, max_members }

pub table Family | surname: Str | first_names: Str {
  appleby        | "Appleby"    | "Ada Alf Agnes Amos"
  bramble        | "Bramble"    | "Bess Bert Bridie Basil"
  cobb           | "Cobb"       | "Clara Cyril Cora Caleb"
  dimmock        | "Dimmock"    | "Dot Davy Dulcie Doug"
  elder          | "Elder"      | "Edith Ern Elsie Enoch"
  foxglove       | "Foxglove"   | "Flo Fred Fern Felix"
  gosling        | "Gosling"    | "Gert Gus Gwen Giles"
  hobnail        | "Hobnail"    | "Hetty Hugh Hilda Hal"
}

pub fn family_of(witness: Witness) -> Family { Family.all[witness.family_number()] }

pub fn first_name(witness: Witness) -> Text {
  family_of(witness).first_names.words().list()[witness.who % max_members]
}

pub fn full_name(witness: Witness) -> Text { "{first_name(witness)} {family_of(witness).surname}" }

// This gives "Cobbs" for any of the Cobbs.
pub fn kin_of(witness: Witness) -> Text { "{family_of(witness).surname}s" }
