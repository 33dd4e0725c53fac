// Compares the server with a plain model of the rules for seats, which shares no code with it.
import calls { Seen }
import time { Date }
import server/scenarios
import ./actors { moving }
import ./attendance { Answer }
import ./cafe { Cafe }
import ./dates { february, february_20 }
import ./invitations
import ./learning
import ./main { play }
import ./people
import ./seating
import ./seating_cafe { seating_cafe }
import ./state { Places }

// These are in the order of their names.
table Who | title: Str {
  ann     | "Ann"
  ben     | "Ben"
  dev     | "Dev"
  eva     | "Eva"
  finn    | "Finn"
  joe     | "Joe"
  lia     | "Lia"
  meg     | "Meg"
  priya   | "Priya"
  tom     | "Tom"
}

table Craft | title: Str {
  darning   | "Darning"
  hems      | "Hems"
  zippers   | "Zippers"
}

// What's on each page in the seating café. A mender has 3 steps here.
table Page      | who: Who | craft: Craft | steps: Int {
  ann           | :ann     | :darning     | 1
  ben           | :ben     | :zippers     | 1
  dev           | :dev     | :zippers     | 0
  eva           | :eva     | :hems        | 0
  finn          | :finn    | :hems        | 0
  joe_darning   | :joe     | :darning     | 0
  joe_hems      | :joe     | :hems        | 1
  lia           | :lia     | :darning     | 2
  meg_darning   | :meg     | :darning     | 3
  meg_hems      | :meg     | :hems        | 3
  priya_hems    | :priya   | :hems        | 3
  priya_zippers | :priya   | :zippers     | 3
  tom_hems      | :tom     | :hems        | 3
  tom_zippers   | :tom     | :zippers     | 3
}

table Teacher | who: Who {
  meg         | :meg
  priya       | :priya
  tom         | :tom
}

type Action =
  | invite(Page)
  | withdraw(Who)
  | seat(Who, Teacher)
  | answer(Who, Answer?)
  | toggle_away(Who)
  | toggle_aside(Page)
  | set_places(Teacher, Places)
  | fill
  | move

type Actions = List<Action> where it.size <= 24

data Model {
  day: Date = february,
  away: Set<Who> = Set(),
  aside: Set<Page> = Set(),
  places: Map<Who, Int> = Map(),
  answers: Map<Who, Answer?> = Map(),
  invited: Map<Who, Page> = Map(),
  seats: Map<Who, Who> = Map(),
}

fn Model.other_day(self) -> Date {
  if @day == february { february_20 } else { february }
}

fn Model.said(self, who: Who, given: Answer) -> Bool { @answers.get(who) == some(some(given)) }
fn Model.is_active(self, page: Page) -> Bool { not (@away.has(page.who) or @aside.has(page)) }
fn Model.seated(self, mender: Who) -> Int { @seats.count((_, it) => it == mender) }

fn Model.covering(self, craft: Craft) -> List<Who> {
  Page.all.filter(it => it.craft == craft and it.steps == 3 and @is_active(it)).map(it => it.who)
}

// The book's choice is first.
fn Model.free(self, craft: Craft) -> List<Who> {
  @covering(craft)
    .filter(it => not @said(it, :not_coming) and @seated(it) < (@places.get(it) else 2))
    .sorted_by(it => (not @said(it, :coming), @seated(it)))
}

fn Model.ready(self) -> List<Page> {
  Page.all
    .filter(it => it.steps < 3 and @is_active(it) and not @said(it.who, :not_coming))
    .sorted_by(it => (@covering(it.craft).size, -it.steps))
}

fn Model.ranking(self) -> List<Page> { @ready().filter(it => not @invited.has(it.who)) }

fn Model.in_need(self) -> List<Page> {
  @ready().filter(it => @invited.get(it.who) == it and not @seats.has(it.who))
}

fn Model.invite(edit self, page: Page) {
  @invited[page.who] = page
  if @free(page.craft).first() is some(mender) { @seats[page.who] = mender }
}

// Takes away this person's seat and those with them, in one craft or in all.
fn Model.unseat(edit self, who: Who, craft: Craft? = none) {
  invited = copy @invited
  @seats.retain((learner, mender) => {
    (learner != who and mender != who) or (craft is not none and invited[learner].craft != craft)
  })
}

// Returns whether it's accepted.
fn Model.apply(edit self, action: Action) -> Bool {
  match action {
    :invite(page) => if @ranking().has(page) { @invite(page) } else { return false }
    :withdraw(who) => if @invited.has(who) {
      @unseat(who)
      _ = @invited.swap_remove(who)
      if @said(who, :coming) { @answers[who] = none }
    }
    :seat(who, mender) => {
      page = @invited.get(who) else return false
      if not (@seats.has(who) or @in_need().has(page)) { return false }
      if not @free(page.craft).has(mender.who) { return false }
      @seats[who] = mender.who
    }
    :answer(who, given) => {
      @answers[who] = given
      if given == :not_coming { @unseat(who) }
    }
    :toggle_away(who) => {
      if @away.has(who) { _ = @away.swap_remove(who) } else { @away.add(who) }
      @unseat(who)
    }
    :toggle_aside(page) => {
      if @aside.has(page) { _ = @aside.swap_remove(page) } else { @aside.add(page) }
      @unseat(page.who, page.craft)
    }
    :set_places(mender, count) => if count >= @seated(mender.who) {
      @places[mender.who] = count
    } else {
      return false
    }
    :fill => {
      for page in @in_need() { @invite(page) }
      for page in @ranking() {
        if not @invited.has(page.who) and not @free(page.craft).is_empty() { @invite(page) }
      }
    }
    :move => (@day, @answers) = (@other_day(), Map())
  }

  true
}

// Has Olive do the same, given the model as it was before.
fn send(cafe: Cafe, model: Model, action: Action) {
  (olive, day) = (cafe.olive.client, model.day)
  match action {
    :invite(page) => cafe.invite(page.who.title, page.craft.title, day)
    :withdraw(who) => olive.send(
      Server.invitations.withdraw(
        day,
        cafe.id(who.title),
        Seen.of(model.answers.get(who) else none),
      )
    )
    :seat(who, mender) =>
      olive.send(Server.seating.seat(day, cafe.id(who.title), cafe.id(mender.who.title)))
    :answer(who, given) => cafe.answer(who.title, given, day)
    :toggle_away(who) =>
      olive.send(Server.people.set_away(cafe.id(who.title), not model.away.has(who)))
    :toggle_aside(page) => olive.send(
      Server.learning.put_aside(
        cafe.id(page.who.title),
        cafe.id(page.craft.title),
        not model.aside.has(page),
      )
    )
    :set_places(mender, count) => cafe.set_places(mender.who.title, count)
    :fill => _ = cafe.fill(day)
    :move => _ = olive.send(moving(day, model.other_day()))
  }
}

fn is_accepted(cafe: Cafe, model: Model, action: Action) -> Bool {
  send(cafe, model, action) catch refusal {
    expect refusal.kind is :invalid
    return false
  }

  true
}

test "seats, needs and the ranking agree with a plain model" (is_filled: Bool, actions: Actions)
    with scenarios {
  set_time_limit(2m)
  play(() => {
    cafe = seating_cafe()
    var model = Model {}
    opening: List<Action> = if is_filled { [:fill] } else { [] }
    for action in opening + actions + [Action.fill] {
      expect is_accepted(cafe, model, action) == model.apply(action)
      expect cafe.seats(model.day)
        == Who.all
          .filter_map(it => model.seats.get(it).map(mender => "{it.title}:{mender.title}"))
          .join(" ")
      expect cafe.in_need(model.day)
        == model.in_need().map(it => Text(it.who.title)).sorted().join(" ")
      expect cafe.ranking(model.day) == model.ranking().map(it => {
        "{it.who.title} {it.craft.title} {model.free(it.craft).first()?.title else "-"}"
      })
    }
  })
}
