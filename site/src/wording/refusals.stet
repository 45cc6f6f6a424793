// Says why a line, a register, a trench or a change from an outdated tab was refused.
import ./names
import ../rules/finds { first_find_year }
import ../rules/flaws { Flaw, longest_name }
import ../rules/legends { Legend }
import ../rules/measures { last_year }
import ../rules/profiles { max_rows }
import ../rules/register { RegisterFault }
import ../rules/rows { LineFault, RowFault }
import ../rules/survey { Survey }
import ../state/notebook { Outdated, Refusal }

pub fn of_line(owner: Str, fault: LineFault) -> Text {
  match fault {
    :too_few => "{owner} needs at least 2 rows."
    :in_row(number, wrong) => "{owner}, row {number}: {of_row(wrong)}"
  }
}

fn of_row(fault: RowFault) -> Text {
  match fault {
    :wrong_shape => "a row has meters along and a height, and a layer’s may add “dug” or “worn”."
    :bad_distance => "meters along must be a number from 0 to 24."
    :bad_height => "the height must be a number from 0 to 5."
    :bad_word => "the face can only be “dug” or “worn”."
    :not_rising => "it must be further along than the row before."
    :one_too_many => "a line has {max_rows} rows at most."
    :late_start => "it must start at 0 m along."
    :early_end => "it must end at 2 m along or more."
  }
}

pub fn of_register(fault: RegisterFault, legend: Legend) -> Text {
  match fault {
    :empty => "Paste at least one row."
    :in_row(number, wrong) => "Row {number}: {of_register_row(wrong, legend)}"
  }
}

fn of_register_row(fault: register.RowFault, legend: Legend) -> Text {
  match fault {
    :wrong_shape =>
      "a row has five cells: what was found, its year, its layer, meters along and height."
    :bad_name(:blank) => "say what was found."
    :bad_name(:too_long) => "the find’s name is over {longest_name} characters."
    :bad_year => "give a year from {first_find_year} to {last_year}."
    :unknown_layer => "this trench has no layer of that name."
    :bad_distance => of_row(:bad_distance)
    :bad_height => of_row(:bad_height)
    :misplaced(named, :outside(there)) => {
      found: Text = if there is none { "no soil" } else { names.soil(there, legend) }
      "that place isn’t in {names.soil(named, legend)}. The wall has {found} there."
    }
    :misplaced(named, :near_end) => "that place is too near the layer’s end. The nearest 10 cm column has none of {names.soil(named, legend)}."
    :one_too_many => "a paste has {register.max_rows} rows at most."
  }
}

pub fn of_trench(refusal: Refusal, survey: Survey) -> Text {
  match refusal {
    :flawed(flaw) => of_flaw(flaw, survey)
    :strands(find, why) => {
      place: Text = match why {
        :outside(_) => "outside its layer"
        :near_end => "too near the layer’s end"
      }

      "The find “{find.name}”, {names.meters(find.at.x)} along and {names.meters(find.at.height)} up, would be {place}."
    }
    :lacks_layer_of(account) =>
      "A clip in the story “{account.title}” lays a layer that the trench wouldn’t have."
  }
}

pub table of_outdated(outdated: Outdated) -> Str {
  :trench  => "Another tab has changed this trench. Look it over, and try again."
  :story   => "Another tab has changed this story. Look it over, and try again."
  :heading => "Another tab has changed this story’s title or argument since the box was opened. Copy what you need, and cancel."
  :sheet   => "Another tab has changed or deleted this trench since the sheet was opened. Copy what you need, and cancel."
}

fn of_flaw(flaw: Flaw, survey: Survey) -> Text {
  match flaw {
    :title(:blank) => "The trench needs a title."
    :title(:too_long) => "The title is over {longest_name} characters."
    :no_layers => "The trench needs a layer."
    :name(at, :blank) => "Layer {at + 1} needs a name."
    :name(at, :too_long) =>
      "The name of layer {at + 1}, “{survey.strata[at].name}”, is over {longest_name} characters."
    :repeated_name(at) => "Layer {at + 1}, “{survey.strata[at].name}”, repeats the name of another layer or of the bedrock."
    :no_soil(at) => "{survey.strata[at].name} has no soil. Its line must be at least 2 cm above the ground somewhere on the wall."
    :damaged => "Its layers or its marks are damaged."
  }
}
