// Where a member names the people that they shouldn't draw.
import avatar { Avatar }
import icons { Icon }
import text_search
import widgets/combobox { Option }
import ../../src/exclusions { Excluded }
import ../../src/overview { Overview, Person }
import ./layout { Loading }

pub view ExclusionsTab(exchange: Overview) {
  live mine = Server.exclusions.mine(exchange.id)

  if @mine is some(excluded) {
    drawable = exchange.people.filter(
      person => not person.is_you and not excluded.any(it => it.id == person.id)
    )
    <div class="two-columns">
      <Picker
        exchange_id={exchange.id}
        avoids_repeats={exchange.avoids_repeats}
        excluded={excluded}
        drawable={drawable}
      />
      <Drawable
        people={drawable}
        is_alone={exchange.people.size == 1}
        is_drawn={exchange.stage is not :gathering}
      />
    </div>
  } else {
    <Loading failure={@mine.failure}/>
  }
}

view Picker(
  exchange_id: Text,
  avoids_repeats: Bool,
  excluded: List<Excluded>,
  drawable: List<Person>,
) {
  var search = ""
  live chosen = excluded.map(person => Option { value: person.id, label: person.name })
  live matches = drawable
    .filter(person => text_search.contains(person.name, @search))
    .map(person => Option { value: person.id, label: person.name })

  fn save(picked: List<Option>) {
    for option in picked + @chosen {
      if picked.has(option) != @chosen.has(option) {
        Server.exclusions.set(exchange_id, option.value, picked.has(option))
      }
    }
  }

  <section class="card stack">
    <hgroup>
      <h2>"Anyone you shouldn't draw?"</h2>
      <p>
        if avoids_repeats {
          "Perhaps your partner. Exclusions last from year to year, and the draw already avoids last time's names where it can."
        } else {
          "Perhaps your partner, or whoever you had last year."
        }
        " They can still draw you, unless they name you too."
      </p>
    </hgroup>
    <combobox.MultiSelect
      aria-label="People I shouldn't draw"
      placeholder="Type a name"
      data-never-store=""
      chosen={@chosen}
      options={@matches}
      on.search={@search = value}
      on.change={save(value)}
    />
    <p class="aside">
      <Icon name={icons.lock}/>
      "Saved as you pick. Nobody else sees this, not even the organizer."
    </p>
  </section>
}

view Drawable(people: List<Person>, is_alone: Bool, is_drawn: Bool) {
  <section class="card stack">
    <hgroup>
      <h2>"You're happy to draw"</h2>
      if not is_drawn {
        <p>"Anyone who joins later is added, so look again before the draw."</p>
      }
    </hgroup>
    if is_alone {
      <p class="muted">"Nobody else has joined yet."</p>
    } else if people.is_empty() {
      <p class="alert warning">"You've excluded everyone, so no draw is possible for now."</p>
    } else {
      <ul class="list drawable">
        for person in people {
          <li><Avatar name={person.name}/><div class="name">{person.name}</div></li>
        }
      </ul>
    }
  </section>
}
