// Runs generated actions on the real server and on a plain model of SPEC.md and NOTES.md, and
// compares what everyone sees after each one. The model calls none of the server's code.
import calls { Edit, Seen }
import server/scenarios { TestClient, checkpoint }
import ../share/scale { Points, Rating }
import ./features { Wording }
import ./helpers {
  add_feature, feature_named, id_of, joined, mailed, reminded, restart_server, signed_in,
}
import ./main { play }
import ./results { Results, RoundFigures }
import ./sheet { Line, Sheet }
import ./tally { Tally }

type Member = meg | ann | bo        // Meg is the manager.
type Pick = Int where 0 <= it <= 3  // A position in the list of features, which wraps around.

// The first feature gets `points`, and the next one gets the rest of the twenty.
data Split { first: Pick, points: Points, ratings: (Rating, Rating) }

type Action =
  | save(Member, Split)
  | withdraw(Member)
  | add
  | rename(Pick)
  | delete(Pick)
  | toggle_retired(Pick)
  | move_last(Pick)
  | start_round
  | remind(Member?)  // None is everyone.
  | restart

type Actions = List<Action> where it.size <= 16

data Listed { id: Text, name: Text, is_retired: Bool = false }
data Said { member: Member, id: Text, rating: Rating, points: Points }

// A round's features, and what was said in it.
data Round { listed: List<Listed>, said: List<Said> }

// `said` has everyone's latest response, and `counted` has those who saved theirs in the open
// round.
data Model {
  listed: List<Listed> = [],
  said: List<Said> = [],
  counted: List<Member> = [],
  closed: List<Round> = [],
  reminded: List<Member> = [],
}

test "the server agrees with a plain model" (
  first: (Split, Split, Split),
  starts_a_round: Bool,
  later: Actions,
) with scenarios {
  set_time_limit(2m)

  // Everyone responds first, so that even a short list of actions has something to disturb.
  var opening: List<Action> = [
    :add,
    :add,
    :add,
    :add,
    :save(:meg, first.0),
    :save(:ann, first.1),
    :save(:bo, first.2),
  ]
  if starts_a_round { opening.push(:start_round) }
  play(() => {
    clients = [signed_in("meg"), joined("ann"), joined("bo")]
    var model = Model {}
    for step, action in opening + later {
      model.take_step(clients, action, new_name: "Court {step}")
      for member in Member.all { model.compare(member, clients[Int(member)]) }
      expect reminded(clients[Int(Member.meg)]) == names(model.reminded)
    }

    model.compare_past(clients[Int(Member.ann)])
  })
}

fn Model.picked(self, pick: Int) -> Int { pick % @listed.size }

fn Model.is_rated(self, id: Str) -> Bool {
  (@said + @closed.flat_map(round => round.said)).any(it => it.id == id)
}

// From Round 1 to the open one.
fn Model.every_round(self) -> List<Round> {
  @closed + [Round { listed: @listed, said: @said.filter(it => @counted.has(it.member)) }]
}

fn Model.take_step(edit self, clients: [TestClient], action: Action, new_name: Text) {
  meg = clients[Int(Member.meg)]
  match action {
    :save(member, split) => @save(member, clients[Int(member)], split)
    :withdraw(member) => {
      client = clients[Int(member)]
      saved_at = client.send(Server.responses.mine()).saved_at else Moment.epoch()
      client.send(Server.responses.withdraw(Seen.of(saved_at)))
      @said.retain(it => it.member != member)
      @counted.retain(it => it != member)
    }
    :add => @listed.push(Listed { id: add_feature(meg, new_name), name: new_name })
    :rename(pick) => {
      at = @picked(pick)
      seen = feature_named(meg, @listed[at].name)
      renaming = Server.features.reword(seen.id, Edit.of(seen.wording, Wording { name: new_name }))
      if @is_rated(seen.id) {
        expect meg.send(renaming) fails e and e.message.contains("can't be renamed")
      } else {
        _ = meg.send(renaming)
        @listed[at].name = new_name
      }
    }
    // Two features are always left, for a Split to use.
    :delete(pick) => if @listed.size > 2 {
      at = @picked(pick)
      deleting = Server.features.delete(Seen.of(feature_named(meg, @listed[at].name)))
      if @is_rated(@listed[at].id) {
        expect meg.send(deleting) fails e and e.message.contains("can't be deleted")
      } else {
        meg.send(deleting)
        @listed.remove(at)
      }
    }
    :toggle_retired(pick) => {
      edit it = @listed[@picked(pick)]
      it.is_retired = not it.is_retired
      meg.send(Server.features.set_retired(Seen.of(feature_named(meg, it.name)), it.is_retired))
    }
    :move_last(pick) => {
      moved = @listed.remove(@picked(pick))
      meg.send(Server.features.move(moved.id, none))
      @listed.push(moved)
    }
    :start_round => {
      open = @every_round()[@closed.size]
      starting = Server.rounds.start_next(@closed.size + 1)
      if open.said.is_empty() {
        expect meg.send(starting) fails e and e.message.contains("no responses")
      } else {
        meg.send(starting)
        @closed.push(open)
        @counted.clear()
        @reminded.clear()
      }
    }
    :remind(whom) => @remind(meg, whom)
    :restart => restart_server()
  }
}

fn Model.save(edit self, member: Member, client: TestClient, split: Split) {
  (first, next) = (@listed[@picked(split.first)], @listed[@picked(split.first + 1)])
  marks = [(first, split.ratings.0, Int(split.points)), (next, split.ratings.1, 20 - split.points)]
  lines =
    marks.map(((it, rating, points)) => Line { feature_id: it.id, name: it.name, rating, points })
  seen = client.send(Server.responses.mine()).sheet
  saving = Server.responses.save(@closed.size + 1, Edit.of(seen, Sheet { lines }))
  if first.is_retired or next.is_retired {
    expect client.send(saving) fails e and e.message.contains("no longer on the list")
    return
  }

  _ = client.send(saving)
  @counted.push(member)
  @said.retain(it => it.member != member)
  for (it, rating, points) in marks { @said.push(Said { member, id: it.id, rating, points }) }
}

fn names(members: [Member]) -> List<Text> { members.map(it => Text(it.name)).sorted() }

fn Model.remind(edit self, meg: TestClient, whom: Member?) {
  since = checkpoint()
  reminding = if whom is some(member) {
    Server.reminders.remind(id_of(meg, member.name))
  } else {
    Server.reminders.remind_everyone()
  }

  if @listed.all(it => it.is_retired) {
    expect meg.send(reminding) fails e and e.message.contains("no feature to rate")
    expect mailed(since) == []
    return
  }

  meg.send(reminding)
  newly = Member.all.filter(it => (whom is none or whom == it) and not @reminded.has(it))
  expect mailed(since) == names(newly.filter(it => not @counted.has(it)))
  @reminded.append(newly)
}

fn Round.score(self, id: Str) -> Int {
  @said.filter(it => it.id == id).sum(it => it.points * (5 - it.rating))
}

fn Round.response_count(self) -> Int { Member.all.count(who => @said.any(it => it.member == who)) }

fn Round.place(self, id: Str) -> Int? {
  current = @listed.filter(it => not it.is_retired)
  if not current.any(it => it.id == id) { return none }
  1 + current.count(it => @score(it.id) > @score(id))
}

fn Round.compare(self, shown: Results, previous: Round?) {
  current = @listed.filter(it => not it.is_retired)
  expect shown.response_count == @response_count()
  expect shown.entries.map(it => Text(it.feature.wording.name))
    == current.sorted_by(it => -@score(it.id)).map(it => it.name)
  expect shown.retired.map(it => it.feature.id)
    == @listed.filter(it => it.is_retired).map(it => it.id)
  for it in shown.retired { @compare_tally(it.feature.id, it.tally) }
  for entry in shown.entries {
    @compare_tally(entry.feature.id, entry.tally)
    expect entry.place == @place(entry.feature.id)
  }

  expect shown.previous?.response_count == previous?.response_count()
  earlier = previous else return
  for feature in @listed {
    was_ranked =
      earlier.said.any(it => it.id == feature.id) and earlier.place(feature.id) is not none
    expect shown.previous?.scores.get(feature.id)
      == if was_ranked { some(earlier.score(feature.id)) } else { none }
  }
}

fn Model.compare_past(self, client: TestClient) {
  for i, round in @closed {
    round.compare(client.send(Server.rounds.one(i + 1)).results, @closed[..i].last())
  }

  for feature in @listed {
    var history = List<RoundFigures>()
    for i, round in @every_round() {
      said = round.said.filter(it => it.id == feature.id)
      if said.is_empty() { continue }
      history.insert(0, RoundFigures {
        round: i + 1,
        response_count: round.response_count(),
        place: round.place(feature.id),
        score: round.score(feature.id),
        raters: said.size,
        rating_total: said.sum(it => Int(it.rating)),
      })
    }

    expect client.send(Server.results.one(feature.id)).history == history
  }
}

fn Model.compare(self, member: Member, client: TestClient) {
  @every_round()[@closed.size].compare(client.send(Server.results.all()), @closed.last())

  current = @listed.filter(it => not it.is_retired)
  mine = client.send(Server.responses.mine())
  expect mine.sheet.lines == current.map(it => @line(member, it))
  expect mine.retired == @listed
    .filter(it => it.is_retired)
    .map(it => @line(member, it))
    .filter(it => it.rating is not none)
}

fn Model.line(self, member: Member, feature: Listed) -> Line {
  said = @said.first_where(it => it.member == member and it.id == feature.id)
  Line {
    feature_id: feature.id,
    name: feature.name,
    rating: said?.rating,
    points: said?.points else 0,
  }
}

fn Round.compare_tally(self, id: Str, tally: Tally) {
  said = @said.filter(it => it.id == id)
  expect tally.score == @score(id) and tally.points == said.sum(it => Int(it.points))
  expect tally.raters == said.size and tally.rating_total == said.sum(it => Int(it.rating))
}
