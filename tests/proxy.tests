import divisions { InvalidProxy, Sitting, UnknownChair }
import ./house { roll }

// Each pair is a member and their holder.
fn sitting_with(proxies: List<(Text, Text)>, quorum: Size = 0, chair: Text? = none) -> Sitting {
  Sitting(roll, quorum, chair).with_proxies(Map.of_pairs(proxies))
}

test "a proxy can't be held by a stranger, by its own member or by the chair" {
  holder: Text = each("Rob", "bob", "", "Ann", "Eve")
  expect sitting_with([("Ann", holder)], chair: "Eve") fails InvalidProxy { member: "Ann" }
}

test "a proxy for someone who isn't on the roll is refused" {
  expect sitting_with([("Anne", "Bob")]) fails InvalidProxy { member: "Anne" }
}

test "a chair who isn't on the roll is reported before a proxy" {
  expect sitting_with([("Ann", "Rob")], chair: "Eva") fails UnknownChair { chair: "Eva" }
}

test "of several invalid proxies, the first that was given is named" {
  proxies: List<(Text, Text)> = [("Cat", "Bob"), ("Dan", "Dan"), ("Ann", "Rob")]
  expect sitting_with(proxies) fails InvalidProxy { member: "Dan" }
}

test "giving a sitting its proxies replaces any that it had, and changes nothing else" {
  first = sitting_with([("Ann", "Bob")], quorum: 3, chair: "Eve")
  second = first.with_proxies(Map.of_pairs([("Dan", "Cat")]))
  expect second.proxies.into_list() == [("Dan", "Cat")]
  expect second.roll == roll and second.quorum == 3 and second.chair == "Eve"
}

expect "{InvalidProxy { member: "Ann" }}"
  == "Ann's proxy has to be between two members of the roll, and can't be held by the chair"
