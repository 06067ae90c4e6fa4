/* Packs and reads the programs of an enlarger timer.
 *
 * Numbers are unsigned and little-endian. A program is a header, its steps and a checksum:
 *
 *   header    4  "DKT1"
 *             4  the number of regions
 *             4  the number of steps
 *   step      1  action: 0 pause, 1 base exposure, 2 addition
 *             1  filter: 0 in a pause, 1 soft, 2 hard
 *             4  ticks, at least 1
 *             4  the region of the left hand's tool, counted from 1, or 0 for an empty hand
 *             4  the same for the right hand
 *   checksum  4  the CRC-32 of all that comes before it, as in zip
 *
 * A pause has no tools, an addition has at least one, and two tools are for different regions.
 */
#ifndef TIMER_H
#define TIMER_H

#include <stddef.h>
#include <stdint.h>

enum { TIMER_PAUSE, TIMER_BASE, TIMER_ADDITION };
enum { TIMER_NO_FILTER, TIMER_SOFT, TIMER_HARD };

struct timer_header {
  uint32_t region_count, step_count;
};

struct timer_step {
  uint8_t action, filter;
  uint32_t ticks, left, right;
};

size_t timer_packed_size(struct timer_header header);

/* The functions below return NULL, or else a constant string that says what's wrong. */

/* Packs header.step_count steps into out, which has room for timer_packed_size(header) bytes. */
const char *timer_pack(struct timer_header header, const struct timer_step *steps, uint8_t *out);

/* Checks a program's size and checksum, and reads its header. */
const char *timer_read_header(const uint8_t *bytes, size_t size, struct timer_header *header);

/* Reads one step of a program that timer_read_header has accepted. */
const char *timer_read_step(const uint8_t *bytes, struct timer_header header, uint32_t index,
                            struct timer_step *step);

#endif
