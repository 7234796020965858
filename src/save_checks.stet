// The three rules that are checked before a save. Each has one function, which refuses a breach.
part of main

// Checks all that can be seen before any folder is made.
fn check_plan(plan: Plan) {
  claim if succeeds { refuse_exposure(plan: plan, inputs: plan.inputs) returned _ }
  claim if succeeds { refuse_collision(plan: plan) returned _ }
  claim if succeeds {
    every input in plan.inputs {
      every reader in plan.readers { refuse_overwrite(plan, reader, input) returned _ }
    }
  }

  refuse_exposure(plan, plan.inputs)

  // Of an overwrite and a repeated name, the one that's first on the command line is reported.
  for input in plan.inputs[..first_repeated_name(plan.inputs) else plan.inputs.size] {
    for reader in plan.readers { refuse_overwrite(plan, reader, input) }
  }

  refuse_collision(plan)
}

// An instructor edition is never saved in the learners' folder.
fn refuse_exposure(plan: Plan, inputs: [Input]) {
  if find_exposure(plan, inputs) is some(reason) {
    fail refusal("{reason}, so learners would get solutions")
  }
}

fn find_exposure(plan: Plan, inputs: [Input]) -> Text? {
  instructor = plan.location(:instructor)
  learner = plan.location(:learner)
  instructor_path = plan.folder_to_inspect(:instructor)
  learner_path = plan.folder_to_inspect(:learner)

  // One folder is refused whichever edition is asked for, since it may hold the other already. If
  // it's mounted twice, it has two locations but one identity.
  if (identity(learner_path) is some(folder) and identity(instructor_path) == folder)
      or (learner is not none and instructor == learner) {
    return "{shown(instructor_path)} and {shown(learner_path)} are one folder"
  }

  if not plan.readers.has(:instructor) { return none }
  if instructor is some(inner) and learner is some(outer) and folders.is_within(inner, outer) {
    return "{shown(instructor_path)} is inside {shown(learner_path)}"
  }

  // A kept folder may be a link, or be learner/ itself if that's inside instructor/. Only here is
  // case ignored. The two folders above are checked again before the first save, when the disk can
  // say whether they're one, but a kept folder may only be made after other editions are saved.
  if not plan.keeps_folders { return none }
  for input in inputs {
    kept = plan.location(:instructor, input.folders) else continue
    for place in [copy learner, plan.location(:learner, input.folders)] {
      if place is some(outer) and folders.is_within(caseless(kept), caseless(outer)) {
        return "{shown(plan.destination(:instructor, input))} would be in the learners' folder"
      }
    }
  }

  none
}

// A notebook that was given is never overwritten, by whatever name or link.
fn refuse_overwrite(plan: Plan, reader: Reader, input: Input) {
  if identity(plan.destination(reader, input)) is some(target) and plan.given.has(target) {
    fail refusal(
      "the {reader.name} edition of {input.file.text()} would overwrite a notebook that was given"
    )
  }
}

// No edition replaces another from the same run.
fn refuse_collision(plan: Plan) {
  claim if succeeds { first_repeated_name(plan.inputs) is none }

  // Names come first, since they can be compared even if there's no output folder yet.
  if first_repeated_name(plan.inputs) is some(at) {
    name = plan.inputs[at].saved_name()
    fail refusal("two notebooks are named {name}, so their editions would collide")
  }

  // Different names only meet if links make one folder of two. If those are learner/ and
  // instructor/, that's an exposure, so just the kept folders are left.
  if not plan.keeps_folders { return }
  var taken = Map<Text, Text>()
  for input in plan.inputs {
    for reader in plan.readers {
      folder = plan.location(reader, input.folders) else continue
      file = caseless("{folder}/{file_name(input.file)}")
      path = shown(plan.destination(reader, input))
      if taken.get(file) is some(other) {
        fail refusal("{other} and {path} are one file, so those editions would collide")
      }

      taken[file] = path
    }
  }
}

fn first_repeated_name(inputs: [Input]) -> Size? {
  var names = Set<Text>()
  for at, input in inputs {
    name = caseless(input.saved_name())
    if names.has(name) { return at }
    names.add(name)
  }

  none
}

// Many disks ignore case, and a path that doesn't exist yet can't show whether this one does.
fn caseless(path: Str) -> Text { unicode.fold_simple(path) }
