// Why sliding a plan's runs gives the runs that planning afresh would.
part of bells

proof fn sliding_gives_the_same_runs(plan: Plan, bells: [Bell], slid: [Run], afresh: Plan) {
  require has_bells(afresh.town, plan, bells)
  require is_permutation(slid, plan.runs.map(run => slide(run, plan, bells)))
  claim identical(afresh.atlas, plan.atlas) and are_distinct(slid)
  claim every run: Run { slid.has(run) == afresh.runs.has(run) }

  moved = plan.runs.map(run => slide(run, plan, bells))
  prove every number, run in plan.runs { afresh.runs.has(moved[number]) } by {
    runs.runs_slide_with_bells(run, moved[number], plan.town, afresh.town, plan.atlas)
  }

  // Each run of the fresh plan can be slid back to one of this plan's.
  prove every run in afresh.runs { moved.has(run) } by {
    back = Run { ..run, start: run.start - bells[run.school] + plan.town.schools[run.school].bell }
    runs.runs_slide_with_bells(back, run, plan.town, afresh.town, plan.atlas)
  }
}
