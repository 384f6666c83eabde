import server/scenarios { anonymous }
import ./main { admin, is_saved, sign_up, with_rider, with_server }

with main

test "only an admin hands out tokens, and a new token ends the last one" {
  with_server(() => {
    (ani, vera) = (sign_up("ani"), sign_up("vera", "volunteer"))
    expect anonymous().post("/accounts/2/token", "").status() == 401
    for caller in [ani, vera] {
      expect caller.post("/accounts/2/token", "").status() == 403
      expect caller.post("/accounts", `{"name":"eve","role":"admin"}`).status() == 403
    }

    expect admin().post("/accounts/2/token", "").status() == 201
    expect ani.post("/accounts/2/token", "").status() == 401
  })
}

test "the first admin gets no token beside ADMIN_TOKEN" {
  with_server(() => {
    reply = admin().post("/accounts/1/token", "")
    expect reply.status() == 409 and reply.text_at("code") == "token_is_a_setting"
  })
}

// An account has one column for a token, and the first admin's is a setting.
test "the database lets no account have a second token" {
  with_rider(_ => {
    for id in [1, 2] {
      expect is_saved("update account set token_hash = 'hash' where id = {id}") == (id == 2)
    }
  })
}
