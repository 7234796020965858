expect leading_to("a.ipynb").is_empty()
expect leading_to("week1/day1/a.ipynb") == ["week1", "day1"]
expect leading_to(".//week1/./Day 1//a.ipynb") == ["week1", "Day 1"]
expect leading_to("week1/day1/../day2/a.ipynb") == ["week1", "day2"]
expect leading_to("..a/.../.b/a.ipynb") == ["..a", "...", ".b"]
expect leading_to("/a.ipynb") fails :absolute
expect leading_to("//day1/a.ipynb") fails :absolute
expect leading_to("../a.ipynb") fails :outside
expect leading_to("./day1/../../day1/a.ipynb") fails :outside

expect is_within("/a/b", "/a") and is_within("/a", "/a") and is_within("/a", "/")
expect not is_within("/ab", "/a") and not is_within("/a", "/a/b")

table Detour | text: Str {
  straight   | ""
  slash      | "/"
  dot        | "./"
  back       | "x/../"
  far_back   | "x/./y//../../"
}

table Name | text: Str {
  day      | "day1"
  accent   | "Café"
  hidden   | ".x"
  dots     | "..."
}

test "a detour makes no difference" (steps: List<(Name, Detour)>) {
  path = steps.map(((name, detour)) => "{name.text}/{detour.text}").join("") + "a.ipynb"
  expect leading_to(path) == steps.map(((name, _)) => copy name.text)
}
