import ./simulated { Kernel, Plan }

test "the report as JSON" {
  var kernel = Kernel.new([Plan {}])
  expect json.encode(Report.of(kernel.supervise(1s, "TERM:1.5s,KILL")))
    == [
      `{"exit_code":124,"steps":[{"step":1,"signal":"TERM","grace":1.5}],`,
      `"processes":[{"pid":20,"name":"sh","ending":"forced","step":1,"was_killed_by_step":true,`,
      `"status":{"killed":15},"left_group":false,"refused_signal":false}],`,
      `"unlisted":0,"has_unseen_survivors":false,"timeline":[`,
      `{"event":"started","at":0,"pid":20,"name":"sh"},`,
      `{"event":"deadline","at":1},`,
      `{"event":"step","at":1.001002,"step":1,"signal":"TERM","grace":1.5},`,
      `{"event":"signaled","at":1.001003,"pid":20,"name":"sh","step":1,"signal":"TERM"},`,
      `{"event":"ended","at":1.001106,"pid":20,"name":"sh","status":{"killed":15}},`,
      `{"event":"finished","at":1.002107}]}`,
    ].join("")
}

test "preserving the status changes nothing in the report but its exit code" {
  var kernel = Kernel.new([Plan { reaction: :cleans_up(500ms), code: 3 }, Plan {}])
  outcome = kernel.supervise(1s, "TERM:1s,KILL")
  expect Report.of(outcome, preserve_status: true) == Report { ..Report.of(outcome), exit_code: 3 }
}
