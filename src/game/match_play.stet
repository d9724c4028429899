// A match at the table: proposing one, counting its rounds and ending it. Its schedule and points
// are in matches.stet.
part of game

type Mode = ordinary | proposed(author: Text, length: Length?) | in_match(Match)

fn Mode.contest(self) -> read Match? {
  :in_match(contest) = self else return none
  contest
}

// Whether a match is on that this name has no place in.
fn Mode.leaves_out(self, name: Str) -> Bool { self is :in_match(contest) and not contest.has(name) }

// Proposes a match, or if one is on, shows its standings.
fn Game.ask_for_match(edit self, name: Str, length: Length?) -> List<Notice> {
  if @mode is :in_match(contest) {
    if length is not none { return [tell(name, "A match is under way already.")] }
    return [tell(name, wording.standings(contest, names_of(@players)))]
  }

  if @mode is :proposed(author, _) {
    return [tell(name, "{author} has proposed a match already.")]
  }

  if @phase is :playing(_) { return [tell(name, "Wait for this round to end.")] }

  @mode = :proposed(name, length)
  notices: List<Notice> = [tell_all(wording.proposal(name, length))]
  if @player(name).status is :ready { notices } else { notices + @get_ready(name) }
}

// If a match is on, counts a round in it and returns its standings, with the result if that was its
// last.
fn Mode.count_round(
  edit self,
  entries: [Entry],
  points: [Size],
  connected: [Text],
  now: MonotonicTime,
) -> Text? {
  proved require are_distinct(entries.map(entry => entry.name))

  :in_match(before) = self else return none
  contest = before.after_round(entries, points, now)
  if contest.is_complete() {
    self = :ordinary
    return wording.conclusion(contest, connected)
  }

  self = :in_match(contest)
  wording.standings(contest, connected)
}

// With too few players ready, ends any match early or warns of that, if it's due.
fn Game.wait_in_match(edit self, now: MonotonicTime, was_starting: Bool) -> List<Notice> {
  claim identical(self, Game { ..old self, mode: @mode })
  claim if old @mode is not :in_match(_) { identical(@mode, old @mode) }

  :in_match(contest) = edit @mode else return []
  if now >= contest.deadline() {
    conclusion = wording.conclusion(contest, names_of(@players))
    @mode = :ordinary
    return [tell_all(wording.with_call_to_play(conclusion))]
  }

  // If the warning fell due during a countdown, then enough players were ready at the time.
  if not contest.take_warning(now) or was_starting { return [] }
  [tell_all(wording.match_warning())]
}
