#include <inttypes.h>
#include <stdio.h>
#include <string.h>
#include "penplot.h"

static void put(PenRecorder *recorder, const char *text) {
  recorder->write(recorder->context, text, strlen(text));
}

static void put_move(PenRecorder *recorder, const char *name, PenPoint point) {
  char text[32];
  snprintf(text, sizeof text, "%s%" PRId32 ",%" PRId32 ";", name, point.x, point.y);
  put(recorder, text);
}

PenRecorder penplot_begin(void (*write)(void *context, const void *bytes, size_t size), void *context) {
  PenRecorder recorder = {write, context, {.pen = 1, .is_dashed = false}};
  put(&recorder, "IN;SP1;");
  return recorder;
}

void penplot_start_stroke(PenRecorder *recorder, PenPoint start, PenStyle style) {
  put(recorder, "\n");
  put_move(recorder, "PU", start);
  if (style.pen != recorder->style.pen) {
    char text[32];
    snprintf(text, sizeof text, "SP%" PRId32 ";", style.pen);
    put(recorder, text);
  }
  if (style.is_dashed != recorder->style.is_dashed) put(recorder, style.is_dashed ? "LT2;" : "LT;");
  recorder->style = style;
  put(recorder, "PD;");
}

void penplot_draw_to(PenRecorder *recorder, PenPoint point) { put_move(recorder, "PA", point); }

void penplot_label(PenRecorder *recorder, PenPoint at, const uint8_t *text, size_t size) {
  static const char end[] = {PENPLOT_END_OF_LABEL, 0};
  put(recorder, "\n");
  put_move(recorder, "PU", at);
  put(recorder, "LB");
  if (size > 0) recorder->write(recorder->context, text, size);
  put(recorder, end);
}

void penplot_end(PenRecorder *recorder) { put(recorder, "\nPU;SP0;\n"); }
