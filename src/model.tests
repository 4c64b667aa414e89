// Plays generated stories on the real server and on a plain model of NOTES.md. After each step it
// compares every envelope and invitation, what the organizer is told, and who was emailed.
import calls { Seen }
import server/scenarios { TestClient, kill, set_peer, start, wait }
import ./draws { Stage, Turnover }
import ./exclusions
import ./giving { Progress }
import ./helpers/actions {
  draw_names, end_gift_day, mark, move_gift_day, recipients, rerunning, say_no, statuses,
}
import ./helpers/earlier_release { play_with_latecomer }
import ./helpers/family { Family }
import ./helpers/inbox { emails_after, emails_after_outage }
import ./helpers/known_draws { five_people, gather, names, rig_draw }
import ./invitees { Status }
import ./main { play }
import ./membership
import ./rows { News }

// A position in `names`. The first is Ann, who begins as the organizer.
type Person = Int where 0 <= it <= 4
const everyone: List<Person> = [0, 1, 2, 3, 4]

type Step =
  | come_or_go(Person)
  | remove(Person)
  | hand_over(Person)
  | flip_exclusion(Person, Person)
  | mark(Person, Progress)
  | draw
  | undo
  | crash

type Story = List<Step> where it.size <= 16

data Mark { recipient: Person, progress: Progress }

data Model {
  organizer: Person = 0,
  members: List<Person> = everyone,
  exclusions: List<(Person, Person)> = [],
  pairs: Map<Person, Person> = Map(),
  marks: Map<Person, Mark> = Map(),
  last_time: Map<Person, Person> = Map(),
  invitees: Map<Person, Status> = Map(),
  is_past: Bool = false,
  left_knowing: Map<Person, News> = Map(),
}

fn Model.end_invitations(edit self) {
  for person in everyone {
    if @invitees.get(person) is some(:waiting) { @invitees[person] = :lapsed }
  }
}

fn flip<T: Equal + Copy + Owned>(edit items: List<T>, item: T) {
  if items.has(item) { items.retain(it => it != item) } else { items.push(item) }
}

fn Model.allows(self, giver: Person, recipient: Person) -> Bool {
  giver != recipient and not @exclusions.has((giver, recipient))
}

// What they've marked for the recipient that they have now.
fn Model.progress(self, giver: Person) -> Progress {
  mark = @marks.get(giver) else return :looking
  if @pairs.get(giver) == mark.recipient { mark.progress } else { :looking }
}

// How many pairs are kept, then how many of those have a gift that's bought, and then how many
// pairs aren't repeats. The higher of two scores is the better.
type Score = (Int, Int, Int)

fn Model.add_pair(self, score: Score, giver: Person, recipient: Person) -> Score {
  is_kept = @pairs.get(giver) == recipient
  is_spared = is_kept and @progress(giver) is :bought | :wrapped
  is_new = @last_time.get(giver) != recipient
  (score.0 + Int(is_kept), score.1 + Int(is_spared), score.2 + Int(is_new))
}

// Tries every way to hand out the names that are left. It's none if no way is valid.
fn Model.best_score(self, givers: [Person], left: [Person]) -> Score? {
  giver = givers.first() else return (0, 0, 0)
  totals = left.filter(it => @allows(giver, it)).filter_map(recipient => {
    rest = try @best_score(givers[1..], left.filter(it => it != recipient))
    some(@add_pair(rest, giver, recipient))
  })

  totals.max()
}

fn Model.stage(self) -> Stage {
  left = everyone.filter(it => @pairs.has(it) and not @members.has(it)).map(it => copy names[it])
  joined = everyone.filter(it => @members.has(it) and not @pairs.has(it)).map(it => copy names[it])
  if @pairs.is_empty() { return :gathering }
  if left.is_empty() and joined.is_empty() {
    :drawn
  } else {
    :needs_repair(Turnover { left, joined })
  }
}

// The news that would tell a giver where their recipient stands.
fn Model.state_of_play(self, giver: Person) -> News {
  recipient = @pairs.get(giver) else return :undone
  if @members.has(recipient) { :recipient_back } else { :recipient_left }
}

// `about` is the recipient who left or came back.
data Mail { to: Person, news: News, about: Person? = none }

fn Mail.line(self) -> Text { "{names[@to]}: {@news.name}" }

// Whether someone who read this now would be right to do as it says.
fn Model.bears_out(self, mail: Mail) -> Bool {
  (is_in, drawn) = (@members.has(mail.to), @pairs.get(mail.to))
  should_shop = is_in and drawn is some(recipient) and @members.has(recipient)
  match mail.news {
    :new_name => should_shop
    :recipient_back => should_shop and drawn == mail.about
    :recipient_left => is_in and not should_shop and drawn == mail.about
    :undone => is_in and @pairs.is_empty()
    :removed => not is_in
    :turnover => mail.to == @organizer and @stage() is :needs_repair(_)
    :note | :reply | :invited => panic("no step sends these")
  }
}

// The real exchange beside its model. `mail` is what the model says that the last step sent, and
// `family.ann` is whoever organizes now.
data Trial {
  family: Family,
  clients: List<TestClient>,
  ids: List<Text>,
  model: Model = Model {},
  mail: List<Mail> = [],
}

fn Trial.new() -> Trial {
  clients = five_people()
  Trial.of(gather(clients), clients)
}

fn Trial.of(family: Family, clients: List<TestClient>) -> Trial {
  Trial { family, clients, ids: names.map(name => family.id_of(name)) }
}

fn Trial.come_or_go(edit self, person: Person) {
  if @model.members.has(person) {
    @family.leave(@clients[person])
  } else if @model.pairs.is_empty() or @model.pairs.has(person) {
    @family.join(@clients[person], names[person])
    _ = @model.invitees.swap_remove(person)
  } else {
    expect @family.join(@clients[person], names[person]) fails e
      and e.message.contains("{names[@model.organizer]} would have to undo the draw")
    return
  }

  @flip_member(person, caller: person)
}

// The link is replaced too, so that they can come back.
fn Trial.remove(edit self, person: Person) {
  if not @is_accepted_for(person, Server.membership.remove(@family.id, @ids[person])) { return }
  @family.replace_link()
  @model.end_invitations()
  @flip_member(person, caller: @model.organizer)
  @mail.push(Mail { to: person, news: :removed })
}

fn Trial.hand_over(edit self, person: Person) {
  if not @is_accepted_for(person, Server.membership.hand_over(@family.id, @ids[person])) { return }
  @family.ann = @clients[person]
  @model.organizer = person
  if @model.stage() is :needs_repair(_) { @mail.push(Mail { to: person, news: :turnover }) }
}

// Has the organizer make a call that only works on another member.
fn Trial.is_accepted_for(self, person: Person, call: calls.ExportCall<()>) -> Bool {
  is_accepted = @family.ann.post_call(call).status() == 200
  expect is_accepted == (person != @model.organizer and @model.members.has(person))
  is_accepted
}

fn Trial.flip_member(edit self, person: Person, caller: Person) {
  is_leaving = @model.members.has(person)
  flip(edit @model.members, person)

  // Whoever comes back is told if things aren't as they left them.
  found = @model.state_of_play(person)
  if is_leaving {
    @model.left_knowing[person] = found
  } else if @model.left_knowing.get(person) is some(known) and known != found {
    @mail.push(Mail { to: person, news: found, about: @model.pairs.get(person) })
  }

  for giver in @model.members.filter(it => @model.pairs.get(it) == person) {
    news: News = if is_leaving { :recipient_left } else { :recipient_back }
    @mail.push(Mail { to: giver, news, about: person })
  }

  if caller != @model.organizer and @model.stage() is :needs_repair(_) {
    @mail.push(Mail { to: @model.organizer, news: :turnover })
  }
}

fn Trial.flip_exclusion(edit self, giver: Person, other: Person) {
  is_excluded = not @model.exclusions.has((giver, other))
  call = Server.exclusions.set(@family.id, @ids[other], is_excluded)
  is_fair = giver != other and not (is_excluded and @model.pairs.get(giver) == other)
  is_accepted = @clients[giver].post_call(call).status() == 200
  expect is_accepted == (is_fair and @model.members.has(giver))
  if is_accepted { flip(edit @model.exclusions, (giver, other)) }
}

// Someone who has no recipient tries to mark a gift for themselves.
fn Trial.mark(edit self, giver: Person, progress: Progress) {
  recipient = @model.pairs.get(giver) else giver
  call = Server.giving.set_progress(@family.id, @ids[recipient], progress)
  is_accepted = @clients[giver].post_call(call).status() == 200
  expect is_accepted
    == (giver != recipient and @model.members.has(giver) and @model.members.has(recipient))
  if is_accepted { @model.marks[giver] = Mark { recipient, progress } }
}

// The server may pick any of the best draws, so the model checks its choice and adopts it.
fn Trial.draw(edit self) {
  givers = copy @model.members
  best = @model.best_score(givers, givers)
  if givers.size < 2 or @model.stage() is :drawn or best is none {
    is_impossible = givers.size >= 2 and best is none
    expect draw_names(@family) fails e
      and e.kind is :invalid
      and e.message.starts_with("No draw can") == is_impossible
    return
  }

  draw_names(@family)
  drawn = recipients(@family, givers.map(it => copy @clients[it]))
  expect drawn.sorted() == givers.map(it => copy names[it]).sorted()

  var pairs = Map<Person, Person>(), score: Score = (0, 0, 0)
  for i, giver in givers {
    recipient = everyone.first_where(it => names[it] == drawn[i]) else never
    expect @model.allows(giver, recipient)
    score = @model.add_pair(score, giver, recipient)
    if @model.pairs.get(giver) != recipient { @mail.push(Mail { to: giver, news: :new_name }) }
    pairs[giver] = recipient
  }

  expect best == score
  @model.pairs = pairs

  // They've all just opened their envelopes, which ends a mark for anyone else.
  @model.marks.retain((giver, mark) => not pairs.has(giver) or pairs.get(giver) == mark.recipient)
  @model.end_invitations()
}

fn Trial.undo(edit self) {
  call = Server.draws.undo(Seen.of(@family.overview().roster))
  if @model.pairs.is_empty() {
    expect @family.ann.send(call) fails e and e.message == "Names haven't been drawn yet."
    return
  }

  @family.ann.send(call)
  @model.pairs.clear()
  for person in @model.members { @mail.push(Mail { to: person, news: :undone }) }
}

// What becomes of someone when it's run again. Only those who were taking part can be invited.
type Response = joins | joins_late | declines | is_unticked

fn Trial.run_again(edit self, responses: [Response]) {
  Model { organizer, members, exclusions, pairs, .. } = copy @model
  invited =
    everyone.filter(it => it != organizer and members.has(it) and responses[it] != :is_unticked)
  end_gift_day(@family)
  call = rerunning(@family, invited.map(it => copy @ids[it]))
  sent = emails_after(() => { @family = Family.of(@family.ann, @family.ann.send(call)) })
  expect sent == invited.map(to => Mail { to, news: :invited }.line())

  @model = Model { organizer, members: [organizer], exclusions, last_time: pairs }
  for person in invited { @model.invitees[person] = :waiting }
  for person in invited.filter(it => responses[it] is :declines) {
    say_no(@family, @clients[person])
    @model.invitees[person] = :declined
  }

  @check_screens()
  @follow(
    everyone
      .filter(it => it != organizer and responses[it] is :joins)
      .map(it => Step.come_or_go(it))
  )
}

fn Trial.check_invitations(self) {
  expect statuses(@family, @family.ann) == everyone.filter_map(
    it => @model.invitees.get(it).map(status => "{names[it]}: {status.name}")
  )
  for person in everyone {
    is_invited = @clients[person].send(Server.invitees.mine()).any(it => it.code == @family.code)
    expect is_invited == (@model.invitees.get(person) is some(:waiting))
  }
}

fn Trial.check_screens(self) {
  @check_invitations()
  var stage = @family.overview().stage
  if edit stage is :needs_repair(turnover) {
    turnover.left.sort()
    turnover.joined.sort()
  }

  expect stage == @model.stage()
  for person in everyone {
    (client, looking) = (@clients[person], Server.giving.envelope(@family.id))
    if not @model.members.has(person) {
      expect client.send(looking) fails e
        and e.kind == if person == @model.organizer { :forbidden } else { :not_found }
      continue
    }

    envelope = client.send(looking)
    match @model.pairs.get(person) {
      none => { expect envelope is :empty }
      some(drawn) if @model.members.has(drawn) => {
        expect envelope is :opened(shown)
          and shown.name == names[drawn]
          and shown.progress == @model.progress(person)
      }
      some(drawn) => { expect envelope == :dropped_out(names[drawn]) }
    }
  }
}

fn Trial.take_step(edit self, step: Step) {
  @mail.clear()
  match step {
    :come_or_go(person) => @come_or_go(person)
    :remove(person) => @remove(person)
    :hand_over(person) => @hand_over(person)
    :flip_exclusion(giver, other) => @flip_exclusion(giver, other)
    :mark(giver, progress) => @mark(giver, progress)
    :draw => @draw()
    :undo => @undo()
    :crash => {
      kill()
      start([])
    }
  }

  // No step writes a note.
  if @model.is_past { @mail.clear() }
}

fn Trial.follow(edit self, story: [Step]) {
  for step in story {
    sent = emails_after(() => @take_step(step))
    expect sent.sorted() == @mail.map(it => it.line()).sorted()
    @check_screens()
  }
}

fn play_story(story: [Step]) {
  play(() => {
    var trial = Trial()
    trial.follow(story)
  })
}

// It draws first and last, so that most stories have a repair.
test "the server agrees with a plain model" (story: Story) with scenarios {
  set_time_limit(5m)
  play_story([Step.draw] + story + [Step.draw])
}

test "it agrees on saved data in which Ed has joined late" (story: Story) with scenarios {
  set_time_limit(5m)
  play_with_latecomer(names[..4], "Ed", (family, clients) => {
    expect recipients(family, clients) == ["Bo", "Cy", "Di", "Ann", ""]
    var trial = Trial.of(family, clients)
    for giver in everyone[..4] { trial.model.pairs[giver] = (giver + 1) % 4 }
    trial.follow(story + [Step.draw])
  })
}

type ShortStory = List<Step> where it.size <= 8

// Few stories reach a repair that has a choice. Here the dropout and their giver had each other,
// so any of the other three could make room.
test "it agrees on whose name a repair takes, whatever is marked" (
  marks: [Progress; 5],
  story: ShortStory,
  is_rerun: Bool,
) with scenarios {
  set_time_limit(5m)
  play(() => {
    var trial = Trial()
    if is_rerun {
      trial.follow([Step.draw])
      trial.run_again(List.filled(5, Response.joins))
    }

    drawn: List<Person> = [2, 4, 0, 1, 3]
    drawn_names = drawn.map(it => copy names[it])
    rig_draw(trial.family, trial.clients, drawn_names)
    _ = recipients(trial.family, trial.clients)
    for giver in everyone { trial.model.pairs[giver] = drawn[giver] }
    trial.follow(everyone.map(it => Step.mark(it, marks[it])))
    trial.follow([Step.come_or_go(0)] + story + [Step.draw])
  })
}

test "it agrees as an exchange is run again, twice" (
  stories: [ShortStory; 3],
  responses: [[Response; 5]; 2],
) with scenarios {
  set_time_limit(5m)
  play(() => {
    var trial = Trial()
    trial.follow([Step.draw] + stories[0])
    for year in 0..2 {
      trial.run_again(responses[year])
      trial.follow(stories[year + 1])

      // Others try to join before a last draw or repair, so that most have a choice of pairs.
      absent = everyone.filter(it => not trial.model.members.has(it))
      late = absent.filter(it => responses[year][it] is :joins_late | :is_unticked)
      trial.follow(late.map(it => Step.come_or_go(it)) + [Step.draw])
    }
  })
}

test "it agrees before the gift day, after it, and once it's moved later" (
  stories: [ShortStory; 3],
  is_relay_down: Bool,
) with scenarios {
  set_time_limit(5m)
  play(() => {
    var trial = Trial()
    trial.follow([Step.draw])
    if is_relay_down { set_peer("smtp", :down, optional: true) }
    for step in stories[0] { trial.take_step(step) }
    end_gift_day(trial.family)
    trial.model.is_past = true
    expect emails_after_outage().is_empty()
    trial.follow(stories[1])

    expect emails_after(() => move_gift_day(trial.family, 30)).is_empty()
    trial.model.is_past = false
    trial.follow(stories[2] + [Step.draw])
  })
}

test "it agrees through an impossible draw, and as everyone leaves" with scenarios {
  shunning = everyone[1..].map(giver => Step.flip_exclusion(giver, 0))
  leaving = everyone.flat_map(person => [Step.come_or_go(person), :draw])
  play_story(
    shunning + [Step.draw, :undo, :flip_exclusion(4, 0), :draw, :crash] + leaving + [Step.undo]
  )
}

test "after the relay was down, people hear the latest, and nothing that's out of date" (
  story: Story,
) with scenarios {
  set_time_limit(5m)
  play(() => {
    var trial = Trial(), queued = List<Mail>(), latest = Map<Person, Mail>()
    set_peer("smtp", :down)
    for step in [Step.draw] + story {
      trial.take_step(step)
      wait(2s)
      queued += trial.mail

      // Someone who has just come or gone needs no email to know where they stand.
      if step is :come_or_go(person) { _ = latest.swap_remove(person) }
      for mail in trial.mail.filter(it => it.news is not :turnover) { latest[mail.to] = mail }
    }

    sent = emails_after_outage()
    still_true = queued.filter(it => trial.model.bears_out(it)).map(it => it.line())
    for line in sent { expect still_true.has(line) }
    for mail in latest.values() + trial.mail { expect sent.has(mail.line()) }
  })
}
