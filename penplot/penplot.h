// Records and reads a pen plotter's movements, as HP-GL. It needs only the standard C library.
#ifndef PENPLOT_H
#define PENPLOT_H

#include <stdbool.h>
#include <stddef.h>
#include <stdint.h>

#define PENPLOT_MAX_NUMBER 8388607
#define PENPLOT_END_OF_LABEL 3

// In plotter units of 0.025 mm. Neither number may be further than PENPLOT_MAX_NUMBER from zero.
typedef struct { int32_t x, y; } PenPoint;

// The pen is numbered from 1.
typedef struct { int32_t pen; bool is_dashed; } PenStyle;

typedef struct {
  void (*write)(void *context, const void *bytes, size_t size);
  void *context;
  PenStyle style;
} PenRecorder;

// Starts a file. The recorder passes its bytes to `write`, a piece at a time.
PenRecorder penplot_begin(void (*write)(void *context, const void *bytes, size_t size), void *context);

// Lifts the pen, moves it to `start` and lowers it, which draws a dot.
void penplot_start_stroke(PenRecorder *recorder, PenPoint start, PenStyle style);

// Continues the stroke that was just started.
void penplot_draw_to(PenRecorder *recorder, PenPoint point);

// The text mustn't hold PENPLOT_END_OF_LABEL.
void penplot_label(PenRecorder *recorder, PenPoint at, const uint8_t *text, size_t size);

// Lifts the pen and puts it away.
void penplot_end(PenRecorder *recorder);

#endif
