// An exchange's details, to read and to fill in.
import editing { Draft }
import icons { Icon }
import locale
import ../../src/exchanges { Details }
import ./layout { Field }
import ./today

// The day, how far off it is, and the budget.
pub view Facts(details: Details) {
  live days_left = Int(details.day.day_number()) - Int(today.date.day_number())

  <ul class="facts">
    <li><Icon name={icons.calendar}/>{locale.date(details.day, :long)}</li>
    if @days_left >= 0 {
      <li class="countdown">
        <Icon name={icons.hourglass}/>
        match @days_left {
          0 => "Today"
          1 => "Tomorrow"
          else => "In {@days_left} days"
        }
      </li>
    }
    if not details.budget.is_blank() {
      <li title="Budget"><Icon name={icons.wallet}/>{details.budget}</li>
    }
  </ul>
}

pub view DetailsFields(edit details: Draft<Details>) {
  <Field
    label="Name of the exchange"
    value={edit @details.title}
    placeholder="The family's winter swap"
    required
    autofocus
  />
  <div class="field-pair">
    <Field label="Gift day" type="date" value={edit @details.day} required/>
    <Field label="Budget (optional)" value={edit @details.budget} placeholder="About $25"/>
  </div>
  <div>
    <label>
      "Message to everyone (optional)"
      <textarea
        value={edit @details.description}
        placeholder="Where you'll meet, and any house rules"
      ></textarea>
    </label>
  </div>
}
