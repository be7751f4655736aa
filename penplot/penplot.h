// Records and reads a pen plotter's movements, as HP-GL. It needs only the standard C library.
#ifndef PENPLOT_H
#define PENPLOT_H

#include <stdbool.h>
#include <stddef.h>
#include <stdint.h>

#define PENPLOT_MAX_NUMBER 8388607
#define PENPLOT_END_OF_LABEL 3

// In plotter units of 0.025 mm. Neither number may be further than PENPLOT_MAX_NUMBER from zero.
typedef struct { int32_t x, y; } PenPoint;

// The pen is numbered from 1.
typedef struct { int32_t pen; bool is_dashed; } PenStyle;

typedef struct {
  void (*write)(void *context, const void *bytes, size_t size);
  void *context;
  PenStyle style;
} PenRecorder;

// Starts a file. The recorder passes its bytes to `write`, a piece at a time.
PenRecorder penplot_begin(void (*write)(void *context, const void *bytes, size_t size), void *context);

// Lifts the pen, moves it to `start` and lowers it, which draws a dot.
void penplot_start_stroke(PenRecorder *recorder, PenPoint start, PenStyle style);

// Continues the stroke that was just started.
void penplot_draw_to(PenRecorder *recorder, PenPoint point);

// The text mustn't hold PENPLOT_END_OF_LABEL.
void penplot_label(PenRecorder *recorder, PenPoint at, const uint8_t *text, size_t size);

// Lifts the pen and puts it away.
void penplot_end(PenRecorder *recorder);

typedef enum {
  PENPLOT_OK,
  PENPLOT_NOT_AN_INSTRUCTION,
  PENPLOT_UNSUPPORTED,
  PENPLOT_BAD_NUMBERS,
  PENPLOT_OUT_OF_RANGE,
  PENPLOT_LOST_POSITION,
  PENPLOT_CUT_SHORT,
} PenStatus;

// What the reader calls as it follows the pen. `draw_to` continues the latest stroke, and
// `add_text` the latest label.
typedef struct {
  void (*start_stroke)(void *context, PenPoint start, PenStyle style);
  void (*draw_to)(void *context, PenPoint point);
  void (*start_label)(void *context, PenPoint at);
  void (*add_text)(void *context, const uint8_t *text, size_t size);
  void *context;
} PenListener;

// Reads a whole file. If it's damaged, this stops, and sets `offset` to where the instruction
// at fault begins.
PenStatus penplot_read(const uint8_t *file, size_t size, PenListener listener, size_t *offset);

#endif
