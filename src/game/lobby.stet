// Between rounds: getting ready, and the countdown.
part of game

const min_players = 3  // A pair and a rival.
const countdown = 20s  // How long a round that has enough players waits for the rest.

fn Game.get_ready(edit self, name: Str) -> List<Notice> {
  if @mode.leaves_out(name) {
    return [tell(name, "You aren't in this match. Wait for it to end.")]
  }

  if @phase is :playing(_) { return [tell(name, "Wait for this round to end.")] }
  if @player(name).status is :ready { return [tell(name, "You're ready already.")] }
  @player(name).status = :ready
  needed = min_players - @ready_count()
  [
    tell_all(
      if needed > 0 { "{name} is ready. A round needs {needed} more." } else { "{name} is ready." }
    ),
  ]
}

fn Game.ready_count(self) -> Int { @players.count(player => player.status is :ready) }

fn Game.advance_lobby(edit self, now: MonotonicTime) -> List<Notice> {
  proved require @phase is not :playing(_)

  // With three ready, a round starts once everyone is, or after a countdown that nobody can extend.
  // In a match, "everyone" is its own players.
  spec ready = (old @players).count(player => player.status is :ready)
  claim if ready < 3 {
    @phase is :gathering
  } else if ready == (old @players).count(player => not (old @mode).leaves_out(player.name)) {
    @phase is :playing(_)
  } else if old @phase is :starting(due) {
    if now >= due { @phase is :playing(_) } else { identical(@phase, old @phase) }
  } else {
    @phase is :starting(due) and due == now + 20s
  }

  // A match that's short of players ends two minutes after its last reveal, and no sooner.
  claim if old @mode is :in_match(contest) {
    if ready < 3 and now >= contest.last_reveal + 2m {
      @mode is :ordinary
        and @players == old @players
        and result.last() is some(last)
        and last.is_announcement()
        and last.text.starts_with(wording.conclusion(contest, names_of(@players)))
    } else {
      @mode is :in_match(after) and after.stands_as(contest)
    }
  }

  claim identical(@scores, old @scores) and identical(@choices, old @choices)
  claim if old @mode is not :in_match(_) and @mode is :in_match(contest) {
    @phase is :playing(_) and contest.played == 0 and contest.points.is_empty()
  }

  // Until a round starts, no match begins and nobody is alone.
  claim if @phase is not :playing(_) {
    identical(@last_round_alone, old @last_round_alone)
      and (old @mode is :in_match(_) or identical(@mode, old @mode))
  }

  if @ready_count() < min_players {
    was_starting = replace(edit @phase, :gathering) is :starting(_)
    notices: List<Notice> = if was_starting {
      [tell_all("Too few players are ready now.")]
    } else {
      []
    }

    return notices + @wait_in_match(now, was_starting)
  }

  everyone = @players.count(player => not @mode.leaves_out(player.name))
  if @ready_count() == everyone { return @start_round(now) }
  if @phase is :starting(start) {
    return if now >= start { @start_round(now) } else { [] }
  }

  @phase = :starting(now + countdown)
  [tell_all("The round starts in {countdown.seconds()} seconds. Type /ready to be in it.")]
}
