#include "timer.h"

#include <string.h>

enum { MAGIC_SIZE = 4, HEADER_SIZE = 12, STEP_SIZE = 14, CHECKSUM_SIZE = 4 };
static const char magic[] = "DKT1";

static void put_u32(uint8_t *at, uint32_t value) {
  for (int i = 0; i < 4; i++) at[i] = (uint8_t)(value >> (8 * i));
}

static uint32_t get_u32(const uint8_t *at) {
  uint32_t value = 0;
  for (int i = 0; i < 4; i++) value |= (uint32_t)at[i] << (8 * i);
  return value;
}

static uint32_t checksum(const uint8_t *bytes, size_t size) {
  uint32_t crc = 0xffffffff;
  for (size_t i = 0; i < size; i++) {
    crc ^= bytes[i];
    for (int bit = 0; bit < 8; bit++) crc = (crc & 1) ? (crc >> 1) ^ 0xedb88320 : crc >> 1;
  }
  return ~crc;
}

static const char *check_step(struct timer_step step, uint32_t region_count) {
  int has_tool = step.left != 0 || step.right != 0;
  if (step.action > TIMER_ADDITION) return "a step has an unknown action";
  if (step.ticks == 0) return "a step has no ticks";
  if (step.action == TIMER_PAUSE) {
    return has_tool || step.filter != TIMER_NO_FILTER ? "a pause has a tool or a filter" : NULL;
  }

  if (step.filter != TIMER_SOFT && step.filter != TIMER_HARD) return "a step has an unknown filter";
  if (step.left > region_count || step.right > region_count) return "a step has an unknown region";
  if (has_tool && step.left == step.right) return "a step has two tools for one region";
  if (step.action == TIMER_ADDITION && !has_tool) return "an addition has no tool";
  return NULL;
}

static size_t step_offset(uint32_t index) { return HEADER_SIZE + (size_t)index * STEP_SIZE; }

size_t timer_packed_size(struct timer_header header) {
  return step_offset(header.step_count) + CHECKSUM_SIZE;
}

const char *timer_pack(struct timer_header header, const struct timer_step *steps, uint8_t *out) {
  memcpy(out, magic, MAGIC_SIZE);
  put_u32(out + 4, header.region_count);
  put_u32(out + 8, header.step_count);

  for (uint32_t i = 0; i < header.step_count; i++) {
    const char *problem = check_step(steps[i], header.region_count);
    if (problem) return problem;

    uint8_t *at = out + step_offset(i);
    at[0] = steps[i].action;
    at[1] = steps[i].filter;
    put_u32(at + 2, steps[i].ticks);
    put_u32(at + 6, steps[i].left);
    put_u32(at + 10, steps[i].right);
  }

  size_t end = step_offset(header.step_count);
  put_u32(out + end, checksum(out, end));
  return NULL;
}

const char *timer_read_header(const uint8_t *bytes, size_t size, struct timer_header *header) {
  if (size < HEADER_SIZE + CHECKSUM_SIZE || memcmp(bytes, magic, MAGIC_SIZE) != 0) {
    return "it isn't a timer program";
  }

  header->region_count = get_u32(bytes + 4);
  header->step_count = get_u32(bytes + 8);

  /* This is in 64 bits so that a damaged count can't wrap round to the right size. */
  uint64_t steps_size = (uint64_t)header->step_count * STEP_SIZE;
  size_t end = size - CHECKSUM_SIZE;
  if (steps_size != end - HEADER_SIZE) return "its size doesn't match its number of steps";
  if (get_u32(bytes + end) != checksum(bytes, end)) return "its checksum is wrong";
  return NULL;
}

const char *timer_read_step(const uint8_t *bytes, struct timer_header header, uint32_t index,
                            struct timer_step *step) {
  if (index >= header.step_count) return "there's no such step";

  const uint8_t *at = bytes + step_offset(index);
  step->action = at[0];
  step->filter = at[1];
  step->ticks = get_u32(at + 2);
  step->left = get_u32(at + 6);
  step->right = get_u32(at + 10);
  return check_step(*step, header.region_count);
}
