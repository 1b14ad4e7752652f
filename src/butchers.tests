import system { FakeEnv }

type Server { name: Name, has_own_port: Bool, has_path: Bool }
type Name = one | two

// These make no difference to where a call goes.
type Spelling { has_capitals: Bool, has_final_dot: Bool, has_port: Bool, has_final_slash: Bool }

fn Server.url(self, spelling: Spelling) -> Text {
  host = "{@name.name}.example{if spelling.has_final_dot { "." } else { "" }}"
  site = "https://{host}"
  port = if @has_own_port { ":8443" } else if spelling.has_port { ":443" } else { "" }
  (if spelling.has_capitals { site.upper_ascii() } else { site })
    + port
    + (if @has_path { "/api" } else { "" })
    + if spelling.has_final_slash { "/" } else { "" }
}

fn is_accepted(first: Str, second: Str) -> Bool {
  vars: List<(Text, Text)> = [
    ("FIRST_BUTCHER_URL", first),
    ("FIRST_BUTCHER_TOKEN", "first-token"),
    ("SECOND_BUTCHER_URL", second),
    ("SECOND_BUTCHER_TOKEN", "second-token"),
  ]
  with Env = FakeEnv { vars: Map.of_pairs(vars) } {
    _ = from_env() catch _ { return false }
  }

  true
}

test "two addresses are refused just when they're the same one, however they're spelled" (
  servers: [Server; 2],
  spellings: [Spelling; 2],
) {
  other = each(servers[0], servers[1])
  expect is_accepted(servers[0].url(spellings[0]), other.url(spellings[1])) == (other != servers[0])
}

test "an odd path is compared like any other" {
  ending = each("50%", "<a>", "api//", "api?key=1")
  expect is_accepted("https://one.example", "https://one.example/{ending}")
  expect not is_accepted("https://one.example/{ending}", "https://ONE.example/{ending}")
}

test "slashes at the end don't make another address" {
  expect not is_accepted("https://one.example/api", "https://one.example/api//")
}
