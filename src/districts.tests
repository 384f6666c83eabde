import ./main { sign_up, with_server }

with main

test "volunteers list the districts, each in one spelling" {
  with_server(() => {
    (ani, vera) = (sign_up("ani"), sign_up("vera", "volunteer"))
    expect ani.post("/districts", `{"name":"tebet"}`).status() == 403
    for _ in 0..2 {
      expect vera.post("/districts", `{"name":"tebet"}`).status() == 204
    }

    expect vera.post("/districts", `{"name":"Tebet"}`).status() == 400
    expect ani.get("/districts").json_at("items") == `[{"name":"tebet"}]`
  })
}
