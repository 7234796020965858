expect leading_to("a.ipynb").is_empty()
expect leading_to("week1/day1/a.ipynb") == ["week1", "day1"]
expect leading_to(".//week1/./Day 1//a.ipynb") == ["week1", "Day 1"]
expect leading_to("week1/day1/../day2/a.ipynb") == ["week1", "day2"]
expect leading_to("..a/.../.b/a.ipynb") == ["..a", "...", ".b"]
expect leading_to("/a.ipynb") fails :absolute
expect leading_to("//day1/a.ipynb") fails :absolute
expect leading_to("../a.ipynb") fails :outside
expect leading_to("./day1/../../day1/a.ipynb") fails :outside

expect is_within("/a/b", "/a") and is_within("/a", "/a") and is_within("/a", "/")
expect not is_within("/ab", "/a") and not is_within("/a", "/a/b")

test leads_back {
  "a", "a"                    => true
  "a:b", "d/a:b"              => true
  "../d/a", "/w/d/a"          => true
  "../d/a", "../d/a"          => true
  "../a", "../a"              => false
  "../../d/a", "/d/a"         => false
  "../D/a", "/d/a"            => false
  "/d/a", "/d/a"              => false
  "a/b/..", "/d/a"            => false
  "https://b/../../a", "/d/a" => false
}

table Detour | text: Str {
  straight   | ""
  slash      | "/"
  dot        | "./"
  back       | "x/../"
  far_back   | "x/./y//../../"
}

table Name | text: Str {
  day      | "day1"
  accent   | "Café"
  hidden   | ".x"
  dots     | "..."
}

test "a detour makes no difference" (steps: List<(Name, Detour)>) {
  path = steps.map(((name, detour)) => "{name.text}/{detour.text}").join("") + "a.ipynb"
  expect leading_to(path) == steps.map(((name, _)) => copy name.text)
}
