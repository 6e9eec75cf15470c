// Adding, replacing and removing limits.
import server/scenarios
import /src/main { with_server }
import ./requests { LimitBody, britain, client, put_limit, schengen }

with scenarios

test "the adviser adds, replaces and removes a limit" {
  with_server(() => {
    expect put_limit("schengen", schengen).status() == 201
    expect put_limit("britain", britain).status() == 201
    expect put_limit("britain", LimitBody { ..britain, max_days: 45 }).status() == 200
    expect client("owner").get("/limits").int_at("limits.0.max_days") == 45

    expect client("adviser").delete("/limits/britain").status() == 204
    expect client("adviser").delete("/limits/britain").status() == 404
    expect client("owner").get("/limits").text_at("limits.0.name") == "schengen"
  })
}

test "a limit that makes no sense is refused" {
  with_server(() => {
    expect put_limit("Schengen", schengen).text_at("error") == "invalid_name"
    expect put_limit("britain", LimitBody { ..britain, countries: ["UK"] }).status() == 400
    expect put_limit("britain", LimitBody { ..britain, countries: [] }).status() == 400
    expect put_limit("britain", LimitBody { ..britain, max_days: -1 }).status() == 400
    expect put_limit("schengen", LimitBody { ..schengen, window: :rolling_days(0) }).status() == 400
  })
}
