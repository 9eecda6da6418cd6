// Reads mail that other programs deliver and move about: Maildirs, folders of files, and mbox
// files.
import crc
import io
import system
import ./mail { Mail }
import ./mistake { Mistake }

// Remembers which files it has read, so that looking again costs little more than a listing.
pub type Mailbox { seen: Map<Text, io.Stat> = Map() }

pub fn Mailbox.new() -> Mailbox { Mailbox {} }

// `not_mail` names the files that should have been mail and weren't.
pub data News { mail: List<Mail> = [], not_mail: List<Text> = [] }

// `name` is below `places[place]`, and is empty if that place is itself the file.
data File { place: Size, name: Text, stat: io.Stat, may_be_mbox: Bool }

const max_listings = 20

// Returns the mail in the files that are new or have changed since the last call.
pub fn Mailbox.read_new(edit self, places: [Path]) -> News {
  // A listing can miss a file that a mail program renames meanwhile, so two in a row have to agree.
  var news = News {}, files = list_files(places)
  for _ in 0..max_listings {
    var has_read_all = true
    for file in files {
      path = places[file.place].inside(file.name) else places[file.place]
      @read_if_changed(path, file, edit news) catch io.Error { reason: :missing, .. } {
        has_read_all = false
      }
    }

    again = list_files(places)
    if has_read_all and again == files { return news }
    files = again
  }

  fail Mistake { message: "a mail folder keeps changing, or has a broken link" }
}

fn Mailbox.read_if_changed(edit self, path: Path, file: File, edit news: News) {
  name = path.display()
  if @seen.get(name) == file.stat { return }
  for index, message in take read_messages(path, file) {
    if take message is some(parsed) {
      news.mail.push(parsed)
    } else if index == 0 {
      news.not_mail.push(name)
    }
  }

  @seen[name] = file.stat
}

// Gives none for what isn't mail. A file is only read to its end if it begins as an mbox does, or
// if its body matters.
fn read_messages(path: Path, file: File) -> List<Mail?> {
  var reader = io.reader(path)
  first = reader.read_line() else return []
  if is_separator(first) {
    if file.may_be_mbox { return read_mbox(edit reader, first) }
    return [read_enveloped(edit reader, first)]
  }

  var header = concat([first, "\n"])
  while reader.read_line() is some(line) and not line.is_empty() {
    header.append(concat([line, "\n"]))
  }

  body = if mail.needs_body(header) { reader.read_all() } else { [] }
  [mail.parse(header, file.stat.size, body)]
}

fn read_mbox(edit reader: io.Reader, first_separator: [u8]) -> List<Mail?> {
  var messages = List<Mail?>(), message = Enveloped(first_separator)
  while reader.read_line() is some(line) {
    if is_separator(line) {
      messages.push(message.parse())
      message = Enveloped(line)
    } else {
      message.add(line)
    }
  }

  messages.push(message.parse())
  messages
}

// Reads a file that's one message, which a delivery agent left its envelope line on.
fn read_enveloped(edit reader: io.Reader, envelope: [u8]) -> Mail? {
  var message = Enveloped(envelope)
  while reader.read_line() is some(line) { message.add(line) }
  message.parse()
}

// What has been read of a message that begins with a `From ` line. Its mark is a checksum of that
// line and its body, so its neighbors in an mbox don't change it.
type Enveloped {
  checksum: u32,
  header: List<u8> = [],
  body: List<u8> = [],
  is_in_header: Bool = true,
  keeps_body: Bool = false,
}

fn Enveloped.new(envelope: [u8]) -> Enveloped { Enveloped { checksum: crc.crc32(0, envelope) } }

fn Enveloped.add(edit self, line: [u8]) {
  if not @is_in_header {
    @checksum = crc.crc32(@checksum, line)
    if @keeps_body { @body.append(concat([line, "\n"])) }
  } else if line.is_empty() {
    (@is_in_header, @keeps_body) = (false, mail.needs_body(@header))
  } else if not mail.is_bookkeeping(line) and (not @header.is_empty() or mail.starts_field(line)) {
    // Other lines may come before the first field, such as an earlier separator.
    @header.append(concat([line, "\n"]))
  }
}

fn Enveloped.parse(self) -> Mail? { mail.parse(@header, @checksum, @body) }

// A field may have a space before its colon, as in "From : ann".
fn is_separator(line: [u8]) -> Bool { line.starts_with("From ") and not mail.starts_field(line) }

// A place that's missing is a failure, and isn't taken for one with no mail.
fn list_files(places: [Path]) -> List<File> {
  var files = List<File>()
  for place, path in places {
    stat = io.stat(path) else fail io.error(path, :missing)
    if stat.kind is :file {
      files.push(File { place, name: "", stat, may_be_mbox: true })
      continue
    }

    top = io.real_path(path)
    entries = io.walk(path, enter: _ => true)
    layout = Layout {
      top,
      maildirs: Set.of(
        entries
          .filter(entry => entry.stat.kind is :folder and is_cur_or_new(entry.name))
          .map(entry => Text(split(entry.name).0))
      ),
    }

    for entry in entries {
      role = layout.role_of(entry.name, entry.stat.kind)
      if role is :passed_over { continue }

      // A link itself stays the same when mail is added to its target.
      target = if entry.stat.kind is :link { io.stat(entry.path) } else { none }
      may_be_mbox = role is :message_or_mbox
      files.push(File { place, name: entry.name, stat: target else entry.stat, may_be_mbox })
    }
  }

  files
}

// A folder that she has listed. `top` is its real path, and `maildirs` has the paths below it of
// the folders that have a cur or a new.
data Layout { top: Text, maildirs: Set<Text> }

type Role = passed_over | one_message | message_or_mbox

// Decides how to read what's at a path below the top. It passes over hidden files, the indexes that
// mail programs keep, and deliveries that aren't finished.
fn Layout.role_of(self, path: Str, kind: system.FileKind) -> Role {
  if kind is not :file | :link { return :passed_over }
  (folder, name) = split(path)
  (above, folder_name) = split(folder)

  // She may list a Maildir's cur or new by itself.
  is_message = is_cur_or_new(if folder.is_empty() { @top } else { folder })
  is_passed_over = if @maildirs.has(folder) {
    kind is :file and is_index(name) and not name.ends_with(".eml")
  } else if is_message {
    name.starts_with(".")
  } else {
    (@maildirs.has(above) and folder_name == "tmp")
      or path.split('/').any(part => part.starts_with("."))
  }

  if is_passed_over { :passed_over } else if is_message { :one_message } else { :message_or_mbox }
}

// A Maildir keeps its messages in these two folders, one in each file.
fn is_cur_or_new(folder: Str) -> Bool { split(folder).1 is "cur" | "new" }

// How the names begin of the files that mail programs keep at the top of a Maildir.
const index_prefixes: List<Text> = [
  ".", "courier", "dovecot", "maildirfolder", "maildirsize", "subscriptions",
]

fn is_index(name: Str) -> Bool { index_prefixes.any(prefix => name.starts_with(prefix)) }

// Returns a path's folder, which is empty at the top, and its last name.
fn split(path: Str) -> (Str, Str) {
  (folder, some(name)) = path.cut_last('/') else return ("", path)
  (folder, name)
}
