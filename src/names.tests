import server/scenarios { anonymous }
import ./account { UserName }
import ./chamber { Chamber, refusal }
import ./main { play }
import ./people
import ./registration

// Returns what's said to someone who gives this name on joining, in an invitation and at the desk.
fn answers(name: UserName) -> List<Text> {
  chamber = Chamber()
  [
    refusal(anonymous(), Server.account.join(name, "ann@example.com", "a-password", none)),
    refusal(chamber.clerk, Server.people.invite(name, "bo@example.com", :resident)),
    refusal(
      chamber.clerk,
      Server.registration.register_at_desk(chamber.id, name, :oppose, "2 Desk Row"),
    ),
  ]
}

test "a blank or disguised name is refused on joining, in an invitation and at the desk"
    with scenarios {
  play(() => {
    name: UserName = each("\u{3164}", "...", "\u{202e}eeL nnA", "Ann\nLee")
    told = "Enter a name with a letter or digit, and no line breaks or hidden controls."
    expect answers(name) == [told, told, told]
  })
}

test "a name in any script is accepted" with scenarios {
  play(() => {
    name: UserName = each("Zoë O’Neil", "李安", "علی\u{200c}رضا")
    expect answers(name) == ["", "", ""]
  })
}
