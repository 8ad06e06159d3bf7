import server/scenarios { anonymous, kill, start }
import ./scenes { add_item, log_in, with_server }

with scenarios

test "the clerk keeps the agenda, and anyone can read it, newest first" {
  with_server(() => {
    clerk = log_in("clerk")
    for title in ["Allotments", "Bus shelter"] { _ = add_item(clerk, title) }
    expect clerk.post("/items", `{"title":" "}`).status() == 400
    expect anonymous().post("/items", `{"title":"Pond"}`).status() == 401

    kill()
    start([])
    first = anonymous().get("/items?limit=1")
    expect first.text_at("results.0.title") == "Bus shelter"
    second = anonymous().get("/items?limit=1&from={first.text_at("next")}")
    expect second.text_at("results.0.title") == "Allotments" and second.json_at("next") == "null"
  })
}
