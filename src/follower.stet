// Follows the feed's file as it grows, and hands its lines to the station.
import io
import ./feed
import ./station { Station }

// A long backlog is read in pieces of this size, so that the screen still responds.
const piece_bytes = 1 << 20
const remembered_bytes = 4096

pub type Link =
  | catching_up
  // The file ends partway through a line, so the controller has begun to say something more.
  | mid_line
  | live
  | lost(reason: Text)

pub type Follower {
  file: io.Stat? = none,
  offset: Size = 0,
  // The bytes just before `offset`. If they change, the file has been rewritten.
  remembered: List<u8> = [],
  // The start of a line whose end hasn't been written yet.
  unfinished_line: List<u8> = [],
}
  claim not @unfinished_line.has('\n')

pub fn Follower.new() -> Follower {
  claim result.offset == 0 and result.unfinished_line.is_empty()

  Follower {}
}

// Says whether the station has had every whole line before `offset` in this file, once and in
// order.
spec fn Follower.is_in_step(self, station: Station, contents: [u8]) -> Bool {
  @offset <= contents.size and station.transcript + @unfinished_line == contents[..@offset]
}

// Reads what has been added. If the file has been replaced or cut, the station starts afresh from
// its first line, as it would after a restart.
pub fn Follower.poll(edit self, path: Path, edit station: Station) -> Link {
  claim never uses files except [files.read]
  claim before Station.read_line(_, line) { not line.has('\n') }

  // It stays in step with a file that only grows, even if a read fails, and gets in step with one
  // that it sees is new. Seeing that is only tested.
  claim every contents: List<u8> {
    if io.holds(path.display(), contents)
        and ((old self).is_in_step(old station, contents)
          or Follower.is_continued_by returned false) {
      @is_in_step(station, contents)
    }
  }

  // Unless it fails, it reads a whole piece or gets to the file's end. The link is live exactly
  // when it's at the end, and no line but a comment is left over.
  claim (result is :lost(_)) == (Follower.read_piece failed _)
  claim if result is not :lost(_) {
    start = if Follower.is_continued_by returned true { old @offset } else { 0 }
    last io.File.stat returned stat
      and @offset == min(start + piece_bytes, stat.size)
      and (result is :catching_up) == (@offset < stat.size)
      and (result is :live) == (@offset == stat.size and feed.parse(@unfinished_line) is :comment)
  }

  claim station.plan == old station.plan

  @read_piece(path, edit station) catch e { :lost(e.unquoted()) }
}

fn Follower.read_piece(edit self, path: Path, edit station: Station) -> Link {
  file = io.open(path)
  stat = file.stat()
  if stat.kind is not :file { fail file.error(:not_file) }
  if not @is_continued_by(file, stat) {
    self = Follower { file: stat }
    station = Station.new(station.plan, station.runs_started, station.feed_number + 1)
  }

  piece =
    file.read_exact(@offset, min(stat.size - @offset, piece_bytes)) else fail file.error(:changed)
  @offset += piece.size
  @remembered = (@remembered + piece.last_items(remembered_bytes)).last_items(remembered_bytes)
  @pass_lines(piece, edit station)
  if @offset < stat.size { return :catching_up }
  if feed.is_skipped(@unfinished_line) { :live } else { :mid_line }
}

fn Follower.is_continued_by(self, file: io.File, stat: io.Stat) -> Bool {
  @file is some(known)
    and known.is_same_file(stat)
    and stat.size >= @offset
    and file.read_exact(@offset - @remembered.size, @remembered.size) == @remembered
}

fn Follower.pass_lines(edit self, piece: [u8], edit station: Station) {
  claim station.transcript + @unfinished_line
    == old station.transcript + old @unfinished_line + piece

  var rest = piece
  while rest.cut('\n') is (line_end, some(after)) {
    @unfinished_line.extend(line_end)
    station.read_line(@unfinished_line)
    @unfinished_line.clear()
    rest = after
  }

  @unfinished_line.extend(rest)
}
