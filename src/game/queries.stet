// `/who` and `/tree`, which change nothing.
part of game

fn Game.score(self, name: Str) -> Int {
  claim result == number_for(@scores, name)

  @scores.get(key_of(name)) else 0
}

fn Game.scoreboard(self) -> Text { wording.score_table(@score_lines()) }

fn Game.score_lines(self) -> List<ScoreLine> {
  @players.sorted_by(player => -@score(player.name)).map(player => ScoreLine {
    name: player.name,
    points: @score(player.name),
    note: match player.status {
      :watching => none
      :ready => "ready"
      :playing(_) => "playing"
    },
  })
}

fn Game.catalog(self, category: Str) -> Text {
  if category.is_empty() {
    top = if @phase is :playing(round) { round.challenge.branch } else { root }
    return drawing.catalog(@tree, top)
  }

  terms = @tree.terms_by_key.get(spelling.key(category)) else []
  categories = Set.of(terms.map(term => term.node).filter(node => not @tree.is_thing(node)))
  if categories.is_empty() { return "There's no such category." }
  categories.map(node => drawing.catalog(@tree, node)).join("\n")
}
