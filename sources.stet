// Lets the watermark follow the slowest of several sources.

part of windows

// An open source. Its events from before its progress should all have arrived.
pub data Source { name: Text, progress: Moment? }

// Why a call about a source was refused. It then changes nothing.
pub table SourceRefusal | message: Str {
  finished              | "the stream has finished"
  not_open              | "no source of that name is open"
}

SourceRefusal is Shown {
  fn text(self) -> Text { @message }
}

// Opens a source, which holds the watermark still until it reports. One that's already open keeps
// its progress.
pub fn Windows.open_source(edit self, name: Text) fails SourceRefusal {
  if @watermark() == :finished { fail :finished }
  @roster.put(name, Status { progress: @roster.get(name)?.progress })
  @follow_sources()
}

// Says that a source's events from before this time should all have arrived. Its progress never
// goes back.
pub fn Windows.report_progress(edit self, name: Text, time: Moment) fails SourceRefusal {
  status = @roster.get(name) else fail :not_open
  @roster.put(name, Status { progress: max(status.progress else time, time) })
  @follow_sources()
}

// Forgets a source, so that the watermark no longer waits for it.
pub fn Windows.close_source(edit self, name: Text) fails SourceRefusal {
  if not @roster.remove(name) { fail :not_open }
  @follow_sources()
}

// Returns the open sources, oldest first.
pub fn Windows.sources(self) -> List<Source> {
  @roster.list().map(((name, status)) => Source { name, progress: status.progress })
}

fn Windows.follow_sources(edit self) {
  if @roster.slowest() is some(time) { @advance_watermark(time) }
}
