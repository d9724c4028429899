// Ending a round: the reveal, and the points that it gives.
part of game

fn Game.advance_round(edit self, now: MonotonicTime) -> List<Notice> {
  // At the reveal, everyone is sent the verdicts on the round's own answers, and each score goes up
  // by just what those earned.
  claim if old @phase is :playing(round) and round.disclose(now) is some(entries) {
    @phase is :gathering
      and result.first() is some(first)
      and first.is_announcement()
      and first.text.ends_with("{wording.results(@tree, round.challenge.branch, entries)}\n")
  }

  claim if old @phase is :playing(round) and round.disclose(now) is some(entries) {
    if points_by_seat(@tree, entries) returns by_seat {
      every player in @players {
        number_for(@scores, player.name)
          == number_for(old @scores, player.name) + earned(entries, by_seat, player.name)
      }
    }
  }

  claim if old @mode is not :in_match(_) { identical(@mode, old @mode) }
  claim if old @mode is :in_match(before) and @mode is :in_match(after) and @phase is :gathering {
    after.has_schedule_of(before)
      and after.played == before.played + 1
      and after.played < after.rounds
  }

  // In a match, they're then sent its standings, and after its last round, its result.
  claim if old @phase is :playing(round)
      and round.disclose(now) is some(entries)
      and old @mode is :in_match(before) {
    after = before.after_round(entries, points_by_seat(@tree, entries), now)
    result.last() is some(last)
      and last.is_announcement()
      and if after.played < after.rounds {
        @mode is :in_match(contest)
          and identical(contest, after)
          and last.text.starts_with(wording.standings(after, names_of(@players)))
      } else {
        @mode is :ordinary and last.text.starts_with(wording.conclusion(after, names_of(@players)))
      }
  }

  claim if old @phase is :playing(round) and round.disclose(now) is none {
    identical(self, Game { ..old self, reminders: @reminders })
  }

  entries = @round().disclose(now) else return @take_reminder(now)
  @finish_round(entries, now)
}

fn Game.finish_round(edit self, entries: [Entry], now: MonotonicTime) -> List<Notice> {
  proved require are_distinct(entries.map(entry => entry.name))
  claim if points_by_seat(@tree, entries) returns by_seat {
    every player in @players {
      number_for(@scores, player.name)
        == number_for(old @scores, player.name) + earned(entries, by_seat, player.name)
    }
  }

  results = wording.results_with_heading(@tree, @round().challenge.branch, entries)
  for edit player in @players { player.status = :watching }
  @phase = :gathering
  points = points_by_seat(@tree, entries)
  award_points(edit @scores, entries, points)
  forget_after_scoring(edit @scores, edit @choices, @players)

  scores = @mode.count_round(entries, points, names_of(@players), now)
    else wording.running_scores(@score_lines())
  [tell_all(results), tell_all(wording.with_call_to_play(scores))]
}

fn points_by_seat(tree: Tree, entries: [Entry]) -> List<Size> {
  claim result.size == entries.size
  claim every seat, points in result { points == scoring.points(tree, things_named(entries), seat) }

  answers = things_named(entries)
  List.filled_by(entries.size, seat => scoring.points(tree, answers, seat))
}
