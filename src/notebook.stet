// Reads and writes Jupyter's notebook format, version 4. Whatever this module has no name for is
// passed on as it came.
import json { Tree }
import ./attachments

pub type CellType = code | markdown | raw

pub data Cell {
  cell_type: CellType,
  tags: List<Text>,
  lines: List<Text>,  // The source, without line endings. An empty source is one empty line.
  members: Tree,      // Every member but the source.
}

pub data Notebook {
  cells: List<Cell>,
  members: Tree,  // Every member but the cells.
}

// The most that the JSON reader allows. Its default could refuse an output that holds a deep tree.
const max_depth = 10_000

pub fn parse(bytes: [u8]) -> Notebook {
  document = json.parse_with(bytes, json.Options { max_depth })
  version = document.at("nbformat")
  if (version.opt_int() else 4) != 4 { fail version.error("must be 4") }

  Notebook {
    cells: document.at("cells").list(f: parse_cell),
    members: members_except(document.root(), "cells"),
  }
}

fn parse_cell(cell: json.Node) -> Cell {
  Cell {
    // Jupyter also shows a cell of an unknown type as raw text.
    cell_type: CellType.from_name(cell.at("cell_type").text()) else :raw,
    tags: cell.at("metadata").at("tags").opt_list(f: tag => tag.text()) else [],
    lines: parse_source(cell.at("source")),
    members: members_except(cell, "source"),
  }
}

// A source is one string, or a list of pieces that needn't end where its lines do.
fn parse_source(source: json.Node) -> List<Text> {
  text = if source.value() is :list(_) {
    source.list(f: piece => piece.text()).join("")
  } else {
    source.text()
  }

  split_lines(text)
}

pub fn split_lines(text: Str) -> List<Text> {
  text.replace("\r\n", "\n").replace("\r", "\n").split('\n').map(line => copy line)
}

fn members_except(object: json.Node, name: Str) -> Tree {
  var members = json.from_members([])
  for member in object.entries() {
    if member.name != name { set(edit members, member.name, member.value.tree()) }
  }

  members
}

fn set(edit object: Tree, name: Str, take value: Tree) {
  if not object.put(name, value) { panic("a notebook and its cells are objects") }
}

pub fn language(notebook_members: Tree) -> Str? {
  metadata = notebook_members.at("metadata")
  metadata.at("kernelspec").at("language").as_text()
    else metadata.at("language_info").at("name").as_text()
}

pub fn Cell.source(self) -> Text { @lines.join("\n") }

pub fn Cell.set_source(edit self, text: Str) { @lines = split_lines(text) }

// Notebooks from before version 4.5 have no ids, except those that Colab puts in the metadata.
pub fn Cell.id(self) -> Str? {
  @members.at("id").as_text() else @members.at("metadata").at("id").as_text()
}

pub fn Cell.clear_outputs(edit self) {
  claim @has_no_outputs() and @is_version_of(old self) and @lines == old @lines
  claim @has_member_of(old self, "metadata")

  if @cell_type == :code {
    set(edit @members, "outputs", :list([]))
    set(edit @members, "execution_count", :null)
  } else {
    // The format gives such a cell no outputs, but one that used to be code may have kept them.
    _ = @members.remove("outputs")
    _ = @members.remove("execution_count")
  }
}

// These say what a cell is and how it's shown. Under any other key, a tool may have saved a result.
const setting_keys: List<Text> = [
  "id", "cell_id", "name", "tags", "nbgrader", "slideshow", "editable", "deletable", "vscode",
  "format", "raw_mimetype",
]

pub fn Cell.trim_metadata(edit self) {
  claim @has_just_settings_of(old self)
  claim @has_outputs_of(old self) and @is_version_of(old self) and @lines == old @lines

  metadata = @members.get("metadata") else return
  if metadata is :null { return }
  var settings = json.from_members([])
  for key in setting_keys {
    if metadata.get(key) is some(value) { set(edit settings, key, value) }
  }

  set(edit @members, "metadata", settings)
}

// Removes the pasted pictures that the source doesn't refer to.
pub fn Cell.remove_unused_attachments(edit self) {
  claim @has_outputs_of(old self) and @is_version_of(old self) and @lines == old @lines
  claim @has_member_of(old self, "metadata")

  some(:object(pictures)) = @members.remove("attachments") else return
  names = attachments.used_in(@source(), pictures.names)
  var used = json.from_members([])
  for at, name in pictures.names {
    if names.has(name) { set(edit used, name, pictures.values[at]) }
  }

  set(edit @members, "attachments", used)
}

// Jupyter keeps what widgets displayed in the notebook's metadata, and not with their cells.
pub fn Notebook.clear_widgets(edit self) { _ = @members.remove_at(["metadata", "widgets"]) }

// Lays the notebook out as Jupyter does, with sorted keys and one space for each level.
pub fn Notebook.format(take self) -> Text {
  var tree = @into_tree()
  tree.sort()
  json.pretty(tree.json(), " ") + "\n"
}

fn Notebook.into_tree(take self) -> Tree {
  claim result.member_named("cells") is some(:list(trees))
    and trees.size == (old @cells).size
    and every at, tree in trees { is_tree_of(tree, (old @cells)[at]) }

  Notebook { cells, members } = take self
  var tree = members, cell_trees = List<Tree>()
  for cell in take cells { cell_trees.push(cell.into_tree()) }
  set(edit tree, "cells", :list(cell_trees))
  tree
}

fn Cell.into_tree(take self) -> Tree {
  claim is_tree_of(result, old self)

  text = @source()
  var tree = take @members
  set(edit tree, "source", :list(text.split_inclusive('\n').map(line => Tree.text(line))))
  tree
}

// It has the same type, identifier and so on, which is all but what an edition may change.
pub spec fn Cell.is_version_of(self, original: Cell) -> Bool {
  @cell_type == original.cell_type and every name: Text {
    name == "outputs"
      or name == "execution_count"
      or name == "attachments"
      or name == "metadata"
      or @has_member_of(original, name)
  }
}

pub spec fn Cell.has_outputs_of(self, original: Cell) -> Bool {
  @has_member_of(original, "outputs") and @has_member_of(original, "execution_count")
}

pub spec fn Cell.has_member_of(self, original: Cell, name: Str) -> Bool {
  @members.member_named(name) == original.members.member_named(name)
}

pub spec fn Cell.metadata_named(self, key: Str) -> Tree? {
  (try @members.member_named("metadata")).member_named(key)
}

pub spec fn Cell.has_just_settings_of(self, original: Cell) -> Bool {
  every key: Text {
    @metadata_named(key) == if is_setting(key) { original.metadata_named(key) } else { none }
  }
}

spec fn is_setting(key: Str) -> Bool {
  key is "id" | "cell_id" | "name" | "tags" | "nbgrader" | "slideshow"
    or key is "editable" | "deletable" | "vscode" | "format" | "raw_mimetype"
}

pub spec fn Cell.has_no_outputs(self) -> Bool {
  outputs = @members.member_named("outputs")
  (outputs is none or (outputs is some(:list(items)) and items.size == 0))
    and @members.member_named("execution_count") is none | some(:null)
}

spec fn is_tree_of(tree: Tree, cell: Cell) -> Bool {
  some(:list(pieces)) = tree.member_named("source") else return false
  lines = cell.source().split_inclusive('\n')
  pieces.size == lines.size
    and (every at, piece in pieces { piece is :text(line) and line == lines[at] })
    and every name: Text {
      name == "source" or tree.member_named(name) == cell.members.member_named(name)
    }
}
