// The people that most scenes begin with.
import calls { Seen }
import test_tabs { BrowserTab }
import time
import server/scenarios { TestClient }
import ../draws
import ../exchanges
import ../invitations
import ../membership
import ../overview { Overview }
import ../rows { Details }
import ./accounts { signed_up }

// A scene starts on 2027-03-01, just after 09:00 UTC.
pub fn details(title: Str = "Family swap", day: Str = "2027-03-20") -> Details {
  Details {
    title,
    day: time.Date.parse(day) else panic("bad date"),
    budget: "$25",
    description: "",
  }
}

pub fn new_exchange(organizer: TestClient) -> Text {
  organizer.send(Server.exchanges.create(details()))
}

// An exchange that Ann organizes.
pub data Family { id: Text, code: Text, ann: TestClient }

pub fn Family.new() -> Family {
  ann = signed_up("Ann")
  Family.of(ann, new_exchange(ann))
}

pub fn Family.of(ann: TestClient, id: Text) -> Family {
  Family { id, code: ann.send(Server.invitations.code(id)), ann }
}

// Has someone sign up and join.
pub fn Family.add(self, name: Str) -> TestClient {
  newcomer = signed_up(name)
  @join(newcomer, name)
  newcomer
}

pub fn Family.join(self, who: TestClient, name: Str) {
  _ = who.send(Server.invitations.accept(@code, name))
}

pub fn Family.leave(self, who: TestClient) { who.send(Server.membership.leave(@id)) }

pub fn Family.remove(self, name: Str) { @ann.send(Server.membership.remove(@id, @id_of(name))) }

pub fn Family.replace_link(edit self) {
  @ann.send(Server.invitations.replace_code(@id))
  @code = @ann.send(Server.invitations.code(@id))
}

pub fn Family.undo_draw(self) { @ann.send(Server.draws.undo(Seen.of(@overview().roster))) }

pub fn Family.delete(self) {
  @ann.send(Server.exchanges.delete(Seen.of(@overview().roster)))
}

pub fn Family.overview(self) -> Overview { @ann.send(Server.overview.one(@id)) }

pub fn Family.names(self) -> List<Text> { @overview().people.map(person => person.name) }

pub fn Family.id_of(self, name: Str) -> Text {
  @overview().people.first_where(person => person.name == name)?.id else panic("not listed")
}

pub fn Family.open(self, who: TestClient) -> BrowserTab { who.open_tab("/exchanges/{@id}") }
