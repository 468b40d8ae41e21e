// Joining, logging in and logging out.
import server/scenarios { anonymous, start }
import ./helpers { announce, log_in, sign_up, with_server }

with scenarios

test "an account that couldn't be invited can't be made" {
  with_server(() => {
    login = `{"name":"hall@example.org","password":"a long password"}`
    expect anonymous().post("/join", login).status() == 400
  })
}

test "logging out ends just that session, even after a restart" {
  with_server(() => {
    (first, second) = (sign_up("tess"), log_in("tess"))
    _ = announce(first)
    expect first.post("/logout", "").status() == 204
    expect first.get("/tours").status() == 401 and second.get("/tours").status() == 200

    start([])
    expect first.get("/tours").status() == 401 and second.get("/tours").status() == 200
  })
}
