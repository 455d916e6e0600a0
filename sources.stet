// Lets the watermark follow the slowest of several sources.

part of windows

// An open source. Its events from before its progress should all have arrived. The watermark
// doesn't wait for one that's idle.
pub data Source { name: Text, progress: Moment?, timeout: Length?, is_idle: Bool }

// A source's silence is counted from the first clock time after it was heard from. A clock time
// that's at least its timeout before that makes it `:just_heard` again. The silence of a source
// with no timeout isn't counted, so it stays `:just_heard`.
pub type Silence = just_heard | since(Moment) | idle

// Why a call about a source was refused. It then changes nothing.
pub table SourceRefusal | message: Str {
  finished              | "the stream has finished"
  not_open              | "no source of that name is open"
}

SourceRefusal is Shown {
  fn text(self) -> Text { @message }
}

// Opens a source, which holds the watermark still until it reports. One that's already open keeps
// its progress, becomes active, and has its timeout replaced. With no timeout it never goes idle.
pub fn Windows.open_source(edit self, name: Text, timeout: Length? = none) fails SourceRefusal {
  claim fails == ((old self).watermark() == :finished)
  claim if fails { identical(self, old self) } else { @has_followed_sources(old @state) }
  claim @roster.differs_only_at(old @roster, name)
  claim if succeeds {
    @roster.get(name)
      == Status { progress: (old @roster).get(name)?.progress, timeout, silence: :just_heard }
  }

  if @watermark() == :finished { fail :finished }
  @roster.put(name, Status { progress: @roster.get(name)?.progress, timeout, silence: :just_heard })
  @follow_sources()
}

// Says that a source's events from before this time should all have arrived. Its progress never
// goes back, but any report makes it active.
pub fn Windows.report_progress(edit self, name: Text, time: Moment) fails SourceRefusal {
  claim fails == ((old @roster).get(name) is none)
  claim if fails { identical(self, old self) } else { @has_followed_sources(old @state) }
  claim @roster.differs_only_at(old @roster, name)
  claim if (old @roster).get(name) is some(before) {
    @roster.get(name) is some(after)
      and after.silence == :just_heard
      and after.timeout == before.timeout
      and after.progress
        == if before.progress is some(reached) and reached > time { reached } else { time }
  }

  status = @roster.get(name) else fail :not_open
  progress = max(status.progress else time, time)
  @roster.put(name, Status { ..status, progress, silence: :just_heard })
  @follow_sources()
}

// Forgets a source, so that the watermark no longer waits for it.
pub fn Windows.close_source(edit self, name: Text) fails SourceRefusal {
  claim fails == ((old @roster).get(name) is none)
  claim if fails { identical(self, old self) } else { @has_followed_sources(old @state) }
  claim @roster.differs_only_at(old @roster, name) and @roster.get(name) is none

  if not @roster.remove(name) { fail :not_open }
  @follow_sources()
}

// Returns the open sources, oldest first.
pub fn Windows.sources(self) -> List<Source> {
  @roster.saved().map(saved => {
    SavedSource { name, progress, timeout, silence } = saved
    Source { name, progress, timeout, is_idle: silence == :idle }
  })
}

fn Windows.time_out_sources(edit self, now: Moment) {
  claim @roster.has_seen_clock(old @roster, now) and @has_followed_sources(old @state)
  claim if @state.mark == old @state.mark { identical(@state, old @state) }

  @roster.advance_clock(now)
  @follow_sources()
}

fn Windows.follow_sources(edit self) {
  claim @has_followed_sources(old @state)
  claim if @state.mark == old @state.mark {
    identical(@state, old @state)
  } else {
    @waits_for_active_sources()
  }

  if @roster.slowest() is some(time) { @advance_watermark(time) }
}
