// A move or an acceptance whose URL has a query is refused.
import json
import server/scenarios
import ./helpers/bodies { move_on }
import ./helpers/starts { moves_path, no_moves, with_january_read }

test "a preview that's asked for in the URL is refused, and issues nothing" with scenarios {
  with_january_read(tower => {
    move = move_on("2025-02-10", 1_260, 1_920)
    expect tower.manager.post("{moves_path}?preview=true", json.encode(move)).status() == 400
    expect tower.manager.get(moves_path).body == no_moves
    expect tower.manager.post("{moves_path}?", json.encode(move.previewed())).status() == 200
    closing = tower.move(move)
    expect closing.status() == 201 and closing.int_at("total") == 45_419

    review = tower.upload("2025-02", [])
    acceptance = "\{\"revision\":{review.int_at("revision")}}"
    expect tower.manager.post("/rounds/2025-02/accept?preview=true", acceptance).status() == 400
    expect tower.review("2025-02").body == review.body
  })
}

type Word = Text where it.size <= 12
data Parameter { name: Word, value: Word? } where not name.is_empty() or value is not none
type Parameters = List<Parameter> where 1 <= it.size <= 3

fn Parameter.encoded(self) -> Text {
  @name.percent_encode() + (@value.map(value => "={value.percent_encode()}") else "")
}

test "no bill of either kind is issued or previewed by a URL that has any query parameter" (
  parameters: Parameters,
  is_preview: Bool,
) with scenarios {
  query = parameters.map(parameter => parameter.encoded()).join("&")
  with_january_read(tower => {
    review = tower.upload("2025-02", [])
    move = move_on("2025-02-10", 1_260, 1_920)
    requests: List<(Text, Text)> = [
      (moves_path, json.encode(if is_preview { move.previewed() } else { move })),
      (
        "/rounds/2025-02/accept",
        "\{\"revision\":{review.int_at("revision")},\"preview\":{is_preview}}",
      ),
    ]
    for (path, body) in requests {
      expect tower.manager.post("{path}?{query}", body).status() == 400
      expect tower.reader.post("{path}?{query}", body).status() == 403
    }

    expect tower.manager.get(moves_path).body == no_moves
    expect tower.review("2025-02").body == review.body
  })
}
