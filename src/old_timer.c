// The C side of old_timer.stet. It only converts between Stet's types and those of legacy/timer.h.
// files: legacy
// cc: -Ilegacy legacy/timer.c
#include "stet.h"
#include "timer.h"

static bool fits_in_hand(IntOrNone region) { return !region.is_some || region.value < UINT32_MAX; }

static uint32_t to_hand(IntOrNone region) { return region.is_some ? region.value + 1 : 0; }

static IntOrNone from_hand(uint32_t hand) {
  return hand == 0 ? (IntOrNone){.is_some = false} : (IntOrNone){.is_some = true, .value = hand - 1};
}

static struct timer_step to_timer_step(Step step) {
  if (step.kind == Step_pause) return (struct timer_step){.action = TIMER_PAUSE, .ticks = step.pause};

  return (struct timer_step){
      .action = step.expose.action == Action_base ? TIMER_BASE : TIMER_ADDITION,
      .filter = step.expose.filter == Filter_soft ? TIMER_SOFT : TIMER_HARD,
      .ticks = step.expose.ticks,
      .left = to_hand(step.expose.hands.left),
      .right = to_hand(step.expose.hands.right),
  };
}

static Step from_timer_step(struct timer_step step) {
  if (step.action == TIMER_PAUSE) return (Step){.kind = Step_pause, .pause = step.ticks};

  Exposure exposure = {
      .filter = step.filter == TIMER_SOFT ? Filter_soft : Filter_hard,
      .action = step.action == TIMER_BASE ? Action_base : Action_addition,
      .hands = {.left = from_hand(step.left), .right = from_hand(step.right)},
      .ticks = step.ticks,
  };
  return (Step){.kind = Step_expose, .expose = exposure};
}

static StetOutcome old_timer_pack(Program program, StetOutcome ok(Bytes result)) {
  if (program.region_count > UINT32_MAX || program.steps.size > UINT32_MAX) {
    return stet_fail("it has too many regions or steps");
  }

  struct timer_header header = {.region_count = program.region_count, .step_count = program.steps.size};
  struct timer_step *steps = stet_allocate(program.steps.size * sizeof *steps);
  for (size_t i = 0; i < program.steps.size; i++) {
    Step step = program.steps.data[i];
    if (step.kind == Step_expose &&
        !(fits_in_hand(step.expose.hands.left) && fits_in_hand(step.expose.hands.right))) {
      return stet_fail("a step has an unknown region");
    }
    steps[i] = to_timer_step(step);
  }

  size_t size = timer_packed_size(header);
  uint8_t *bytes = stet_allocate(size);
  const char *problem = timer_pack(header, steps, bytes);
  return problem ? stet_fail("%s", problem) : ok((Bytes){.data = bytes, .size = size});
}

static StetOutcome old_timer_read(Bytes bytes, StetOutcome ok(Program result)) {
  struct timer_header header;
  const char *problem = timer_read_header(bytes.data, bytes.size, &header);
  if (problem) return stet_fail("%s", problem);

  Program program = {.region_count = header.region_count};
  for (uint32_t i = 0; i < header.step_count; i++) {
    struct timer_step step;
    problem = timer_read_step(bytes.data, header, i, &step);
    if (problem) return stet_fail("%s", problem);
    stet_push(&program.steps, from_timer_step(step));
  }
  return ok(program);
}
