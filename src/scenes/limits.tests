// Adding, replacing and removing limits.
import server/scenarios
import /src/main { with_record, with_server }
import ./replies { bad_field_in, refusal_in }
import ./requests { LimitBody, britain, client, put_limit, rolling, schengen }

with scenarios

test "the adviser adds, replaces and removes a limit" {
  with_server(() => {
    expect put_limit("schengen", schengen).status() == 201
    expect put_limit("britain", britain).status() == 201
    expect put_limit("britain", LimitBody { ..britain, max_days: 45 }).status() == 200
    expect client("owner").get("/limits").int_at("limits.0.max_days") == 45

    expect client("adviser").delete("/limits/britain").status() == 204
    expect client("adviser").delete("/limits/britain").status() == 404
    expect client("owner").get("/limits").text_at("limits.0.name") == "schengen"
  })
}

test "a limit that makes no sense is refused" {
  with_server(() => {
    expect put_limit("Schengen", schengen).text_at("error") == "invalid_name"
    expect put_limit("britain", LimitBody { ..britain, countries: ["UK"] }).status() == 400
    expect put_limit("britain", LimitBody { ..britain, countries: [] }).status() == 400
    expect put_limit("britain", LimitBody { ..britain, max_days: -1 }).status() == 400
    expect put_limit("schengen", LimitBody { ..schengen, window: :rolling_days(0) }).status() == 400
  })
}

test "a limit's name has up to 64 characters, and its window and its allowance up to 36,600 days" {
  with_server(() => {
    expect put_limit("a".repeat(64), britain).status() == 201
    expect refusal_in(put_limit("a".repeat(65), britain)) == "400 invalid_name"
    expect refusal_in(put_limit("a_b", britain)) == "400 invalid_name"

    expect put_limit("long", rolling(["EE"], 36_600, 36_600)).status() == 201
    expect bad_field_in(put_limit("long", rolling(["EE"], 36_600, 36_601))) == "window.rolling_days"
    expect bad_field_in(put_limit("long", rolling(["EE"], 36_601, 36_600))) == "max_days"
  })
}

test "once there are 200 limits, one can be replaced but not added" {
  with_record(List.filled_by(200, number => ("limit-{number}", britain)), "", () => {
    expect refusal_in(put_limit("another", schengen)) == "409 conflict"
    expect put_limit("limit-0", schengen).status() == 200
  })
}
