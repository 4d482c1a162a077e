// Why a probe ends with its check's outcome, however its steps are mixed with other probes'.

part of checks

spec fn Check.scene(self, store: Store, me: Object, watched: Marks) -> Scene {
  Scene { store, me, pointer: @pointer, nodes: @nodes, watched }
}

// It has just been begun, for a script whose object is `me`.
pub spec fn Probe.is_fresh(self, store: Store, me: Object) -> Bool {
  @check.is_for(store)
    and @rows[0] == 0
    and @rows[1] == store.row(slot_of(me))
    and @rows[2] == 0
    and @at == @check.entries[0]
    and @sum == 0
    and @target == nowhere
}

// The rest of its way leads to the right outcome, if its verdict can be trusted by then.
pub spec fn Probe.is_on_course(self, store: Store, me: Object) -> Bool {
  @is_aimed(store, me) and every watched: Marks {
    scene = @check.scene(store, me, watched)
    if has_all(watched, @reads()) and scene.is_trusted() {
      is_right(scene.follow(@at, @sum), @check.conditions, 0, scene.view())
    }
  }
}

spec fn Probe.is_aimed(self, store: Store, me: Object) -> Bool {
  pointer = @check.pointer
  not store.has_queued()
    and @target == @check.scene(store, me, 0).slot(:target)
    and @rows[0] == 0
    and @rows[1] == store.row(slot_of(me))
    and @rows[2] == store.row(@target)
    and (pointer.place == existence
      or @pointer_marks == marks_for(store, pointer.source, pointer.place))
}

proof fn check_decides(check: Check, store: Store, me: Object) {
  claim every watched: Marks {
    scene = check.scene(store, me, watched)
    if check.is_for(store) and scene.is_trusted() {
      is_right(
        scene.follow(if scene.has_target() { check.entries[1] } else { check.entries[0] }, 0),
        check.conditions,
        0,
        scene.view(),
      )
    }
  }
}

proof fn step_stays_on_course(before: Probe, after: Probe, store: Store, me: Object) {
  require before.is_on_course(store, me), before.at >= 0

  spec node = before.check.nodes[before.at]
  spec value = value_at(store, before.check.scene(store, me, 0).slot(node.source), node.place)
  spec total = before.sum + node.scale * value

  require identical(after, Probe {
    ..before,
    at: after.at,
    sum: after.sum,
    marks_so_far: after.marks_so_far,
  })

  require after.at == unsure
    or (-largest_value <= value < largest_value
      and after.marks_so_far == before.marks_so_far | marks_for(store, node.source, node.place)
      and after.at == way_for(total, node.low, node.span, node.ways)
      and after.sum == passed_on(total, node.low, node.span, node.sequel))

  claim after.is_on_course(store, me)

  prove every watched: Marks {
    scene = after.check.scene(store, me, watched)
    if has_all(watched, after.reads()) and scene.is_trusted() {
      is_right(scene.follow(after.at, after.sum), after.check.conditions, 0, scene.view())
    }
  } by {
    spec now = after.check.scene(store, me, watched)
    if after.at != unsure and has_all(watched, after.reads()) and now.is_trusted() {
      marks_add_up(
        watched,
        before.marks_so_far,
        marks_for(store, node.source, node.place),
        before.pointer_marks,
      )
      prove has_all(watched, before.reads())
      unfold now.value(node.source, node.place)
      prove now.is_sure(node.source, node.place)
      prove now.follow(before.at, before.sum) == now.follow(after.at, after.sum)
    }
  }
}

spec fn with_pointer(bits: Marks, pointer: Marks) -> Marks {
  if (bits & marks.target) != 0 { bits | pointer } else { bits }
}

proof fn marks_add_up(watched: Marks, earlier: Marks, added: Marks, pointer: Marks) {
  require has_all(watched, with_pointer(earlier | added, pointer))
  claim has_all(watched, with_pointer(earlier, pointer)) and has_all(watched, added) by bits
  claim if (added & marks.target) != 0 { has_all(watched, pointer) } by bits
}
