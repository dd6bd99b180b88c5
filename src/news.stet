// Who hears of a change. Every call of the hub that changes the desk claims `tells_the_others`.
part of hub

// Whoever makes an edit or a mark knows of it already, but a recall is news even to its sender.
spec type Cause = author(ClientId) | recall

spec data News { before: Desk, cause: Cause, after: Desk }

spec fn News.is_new_to(self, client: ClientId, id: FieldId) -> Bool {
  @after.parameter(id) != @before.parameter(id) and @cause != :author(client)
}

// A tablet falls behind on each field of its mix that's new to it. After a recall, it's behind on
// the recall itself, and on all that it moved in any mix.
spec fn News.reaches_tablet(self, tablet: ClientId, was: Session, now: Session) -> Bool {
  now.differs_only_in_unsent_news(was)
    and now.last_recall == (if @cause is :recall { RecallProgress.unsent } else { was.last_recall })
    and every id: FieldId {
      is_noted = @is_new_to(tablet, id) and (@cause is :recall or id.mix == was.mix)
      now.unsent_changes.has(id) == (was.unsent_changes.has(id) or is_noted)
    }
}

// A watcher is owed each field that it watches and that's new to it.
spec fn News.reaches_watcher(self, client: ClientId, was: Watcher, now: Watcher) -> Bool {
  now.differs_only_in_changes(was) and every id: FieldId {
    is_noted = @is_new_to(client, id) and was.scope.covers(@after, id)
    now.changed.has(id) == (was.changed.has(id) or is_noted)
  }
}

// Nobody has come or gone, and everyone has noted just what it should of the desk's changes.
spec fn tells_the_others(before: Hub, cause: Cause, after: Hub) -> Bool {
  news = News { before: before.desk, cause, after: after.desk }
  every client: ClientId {
    after.sessions.has(client) == before.sessions.has(client)
      and after.watchers.has(client) == before.watchers.has(client)
      and (if before.sessions.get(client) is some(was) {
        news.reaches_tablet(client, was, after.sessions[client])
      })
      and (if before.watchers.get(client) is some(was) {
        news.reaches_watcher(client, was, after.watchers[client])
      })
  }
}
