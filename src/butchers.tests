import system { FakeEnv }

type Server { name: Name, has_own_port: Bool, has_path: Bool }
type Name = one | two

// These make no difference to where a call goes.
type Spelling { has_capitals: Bool, has_final_dot: Bool, has_port: Bool, has_final_slash: Bool }

fn Server.url(self, spelling: Spelling) -> Text {
  host = "{@name.name}.example{if spelling.has_final_dot { "." } else { "" }}"
  site = "https://{host}"
  port = if @has_own_port { ":8443" } else if spelling.has_port { ":443" } else { "" }
  (if spelling.has_capitals { site.upper_ascii() } else { site })
    + port
    + (if @has_path { "/api" } else { "" })
    + if spelling.has_final_slash { "/" } else { "" }
}

test "two addresses are refused just when they're the same one, however they're spelled" (
  servers: [Server; 2],
  spellings: [Spelling; 2],
) {
  other = each(servers[0], servers[1])
  with Env = FakeEnv {
    vars: Map.of_pairs([
      ("FIRST_BUTCHER_URL", servers[0].url(spellings[0])),
      ("FIRST_BUTCHER_TOKEN", "first-token"),
      ("SECOND_BUTCHER_URL", other.url(spellings[1])),
      ("SECOND_BUTCHER_TOKEN", "second-token"),
    ]),
  } {
    if other == servers[0] { expect from_env() fails _ } else { _ = from_env() }
  }
}
