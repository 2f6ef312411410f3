// Accounts, and their tokens.
import sql
import server/scenarios { anonymous, start }
import server/test_db
import ../client { add_account, admin_token, breeder, created, with_token }
import ../main { with_server, with_stored_before }

with main

fn restart_with_admin_token(token: Str) {
  Keys.put("ADMIN_TOKEN", token.bytes)
  start([])
}

test "only a breeder hands out tokens, and a new token ends the last one" {
  with_server(() => {
    tom = add_account("tom")
    expect tom.post("/accounts/2/token", "").status() == 403
    expect breeder().post("/accounts/2/token", "").status() == 201
    expect tom.post("/accounts/2/token", "").status() == 401
  })
}

test "only a breeder lists the accounts, and sees nothing of their tokens" {
  with_server(() => {
    crew = add_account("Field crew")
    expect breeder().get("/accounts").json_at("items")
      == `[{"id":1,"name":"admin","role":"breeder"},{"id":2,"name":"Field crew","role":"technician"}]`
    expect crew.get("/accounts").status() == 403 and anonymous().get("/accounts").status() == 401
  })
}

test "any breeder gets the accounts a page at a time, with those that have no token" {
  with_server(() => {
    chief = add_account("chief", "breeder")
    _ = created(chief.post("/accounts", `{"name":"ann","role":"technician"}`))
    first = chief.get("/accounts?limit=2")
    expect first.int_at("items.size") == 2 and first.text_at("items.1.name") == "chief"
    expect chief.get("/accounts?after={first.text_at("next")}").body
      == `{"items":[{"id":3,"name":"ann","role":"technician"}]}`
  })
}

test "a leaked ADMIN_TOKEN can't be traded for a token that outlasts it" {
  with_server(() => {
    traded = breeder().post("/accounts/1/token", "")
    restart_with_admin_token("the token that replaces the leaked one")
    expect breeder().get("/season").status() == 401
    expect traded.status() == 409
  })
}

test "an upgrade ends a token that was stored for the admin, and no other" {
  stored: Sql = """
    insert into account (name, role) values ('tom', 'technician');
    update account set token_hash = sha256(name::bytea)
    """
  with_stored_before("add constraint admin_has_no_stored_token", stored, () => {
    expect breeder().get("/season").status() == 200
    expect test_db.rows("select name from account where token_hash is not null") == [["tom"]]
  })
}

// In the order of their accounts' ids.
type Holder = admin | chief | technician
type TokenStep = ask_for(Holder) | change_setting

test "however an account gets its tokens, only the newest one works" (steps: [TokenStep; 4]) {
  with_server(() => {
    _ = (add_account("chief", "breeder"), add_account("tom"))
    var tokens: List<List<Text>> = [[admin_token], [], []]  // by holder, oldest first
    for number, step in steps {
      match step {
        :ask_for(holder) => {
          admin = with_token("admin", tokens[Int(Holder.admin)].last() else panic("it has one"))
          reply = admin.post("/accounts/{Int(holder) + 1}/token", "")
          expect reply.status() == 201 or (holder == :admin and reply.status() == 409)
          if reply.status() == 201 { tokens[Int(holder)].push(reply.text_at("token")) }
        }
        :change_setting => {
          token = "the admin's token since step {number}"
          restart_with_admin_token(token)
          tokens[Int(Holder.admin)].push(token)
        }
      }

      for held in tokens {
        for at, token in held {
          status = with_token("holder", token).get("/season").status()
          expect status == if at == held.size - 1 { 200 } else { 401 }
        }
      }
    }
  })
}
