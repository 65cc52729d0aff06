// The routes for a fitting's latest sitting. The installer may watch, and the rest is the
// speaker's.
import error
import format
import json { Json }
import server/http { Created, Reply, Request, Response, SignedIn }
import server/private_rows { Private }
import server/verbs { Verbs }
import ./access
import ./sitting { Ending, PromptLimit, Sitting }
import ./state { database }
import ./vocabulary { Outcome, Vocabulary }
import ./words { Words }

pub fn add_routes(edit router: http.Router<Text>) {
  router.write("POST /fittings/:id/sitting", start)
  router.read("GET /fittings/:id/sitting", show)
  router.write("POST /fittings/:id/sitting/answers", answer)
  router.write("POST /fittings/:id/sitting/stop", stop)
}

data PromptReply { id: Text, action: Text, phrase: Text }

data SittingReply {
  max_prompts: Int,
  prompts_given: Int,
  prompt: PromptReply?,
  ended: Ending?,
  needs_replacement: List<Text>,
}

SittingReply is Json { writes_null = true }

fn reply_for(latest: Sitting, home: Vocabulary) -> SittingReply {
  // He's shown the phrase that his answer will count for, and none once the sitting has ended.
  claim result.prompt?.phrase == latest.prompt()?.phrase.text
  claim result.prompt?.id == latest.prompt()?.id

  SittingReply {
    max_prompts: latest.limit,
    prompts_given: latest.prompts.size,
    prompt: latest.prompt().map(prompt => {
      PromptReply { id: prompt.id, action: prompt.action, phrase: prompt.phrase.text }
    }),
    ended: latest.ending,
    needs_replacement: home.actions.keys()
      .filter(name => home.status(name) is :confused | :unreliable),
  }
}

data NewSitting is Json { max_prompts: PromptLimit }

// An open sitting isn't replaced, or a client that retried would start his count again.
fn start(caller: SignedIn<Text>, request: Request, id: Str, new: NewSitting) -> Response {
  claim before Sitting.start(limit, _, _) { limit == new.max_prompts }

  database.write(request, caller, (state, tx) => {
    speaker = access.speaker(state, tx, id)
    if speaker.sitting(state) is some(latest) and latest.is_open() {
      fail error.conflict("finish or stop the open sitting first", code: "sitting_open")
    }

    home = speaker.vocabulary(state)
    started = Sitting.start(new.max_prompts, home, tx.new_id())
    state.sittings.put(id, Private(id, started))
    Created(reply_for(started, home)).respond()
  })
}

fn show(caller: SignedIn<Text>, request: Request, id: Str) -> SittingReply {
  database.read(request, state => {
    viewer = access.viewer(state, caller, id)
    reply_for(error.found(viewer.sitting(state)), viewer.vocabulary(state))
  })
}

data Answer is Json { prompt: Text, heard: Text }
data AnswerReply is Json { outcome: Outcome, sitting: format.Flat<SittingReply> }

fn answer(caller: SignedIn<Text>, request: Request, id: Str, given: Answer) -> Response {
  claim before Sitting.answer(_, _, prompt_id, words, _) {
    prompt_id == given.prompt and words.is_reading_of(given.heard)
  }

  heard = Words.from_transcript(given.heard)
  database.write(request, caller, (state, tx) => {
    speaker = access.speaker(state, tx, id)
    var latest = error.found(speaker.sitting(state)), home = speaker.vocabulary(state)
    outcome = latest.answer(edit home, given.prompt, heard, tx.new_id())
    reply = AnswerReply { outcome, sitting: format.Flat(reply_for(latest, home)) }
    state.sittings.put(id, Private(id, latest))
    state.vocabularies.put(id, Private(id, home))
    http.json_of(200, reply)
  })
}

fn stop(caller: SignedIn<Text>, request: Request, id: Str) -> Response {
  database.write(request, caller, (state, tx) => {
    speaker = access.speaker(state, tx, id)
    var latest = error.found(speaker.sitting(state))
    latest.stop()
    state.sittings.put(id, Private(id, latest))
    http.json_of(200, reply_for(latest, speaker.vocabulary(state)))
  })
}
