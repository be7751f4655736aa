#include <string.h>
#include "penplot.h"

typedef struct { const uint8_t *file; size_t size, at; } Cursor;
typedef struct { int32_t value; bool has_fraction; } Number;

typedef struct {
  PenListener listener;
  PenPoint position;
  PenStyle style;  // Pen 0 is no pen, which draws nothing.
  bool is_down, is_relative;
  bool is_in_stroke;
  bool is_lost;  // A label moves the pen by a distance that depends on the plotter's font.
} Plotter;

// These set speed, force, line width and lettering, so they move nothing.
static const char IGNORED[] = "VS FS AS PW SI SR SL DI DR LO CS CA SS SA";
static const char FOLLOWED[] = "IN DF SP LT PU PD PA PR";

static int peek(const Cursor *cursor) { return cursor->at < cursor->size ? cursor->file[cursor->at] : -1; }
static bool is_digit(int c) { return c >= '0' && c <= '9'; }
static bool is_letter(int c) { return (c >= 'A' && c <= 'Z') || (c >= 'a' && c <= 'z'); }
static bool is_in_range(int32_t n) { return n >= -PENPLOT_MAX_NUMBER && n <= PENPLOT_MAX_NUMBER; }

// 0x1a is the mark that DOS put at the end of a file.
static void skip_blanks_and(Cursor *cursor, int separator) {
  for (int c; (c = peek(cursor)) == separator || c == ' ' || c == '\t' || c == '\r' || c == '\n' || c == 0x1a;) {
    cursor->at++;
  }
}

static PenStatus read_number(Cursor *cursor, Number *number) {
  bool is_negative = peek(cursor) == '-', has_digit = false;
  if (is_negative || peek(cursor) == '+') cursor->at++;
  *number = (Number){0};
  for (; is_digit(peek(cursor)); cursor->at++) {
    has_digit = true;
    number->value = number->value * 10 + (peek(cursor) - '0');
    if (!is_in_range(number->value)) return PENPLOT_OUT_OF_RANGE;
  }
  if (peek(cursor) == '.') {
    for (cursor->at++; is_digit(peek(cursor)); cursor->at++) {
      has_digit = true;
      if (peek(cursor) != '0') number->has_fraction = true;
    }
  }
  if (is_negative) number->value = -number->value;
  return has_digit ? PENPLOT_OK : PENPLOT_BAD_NUMBERS;
}

// Checks and counts an instruction's numbers, and stops at its end.
static PenStatus scan_numbers(Cursor *cursor, size_t *count, bool *has_fraction) {
  for (;; ++*count) {
    skip_blanks_and(cursor, ',');
    if (peek(cursor) < 0) return PENPLOT_CUT_SHORT;
    if (peek(cursor) == ';' || is_letter(peek(cursor))) return PENPLOT_OK;
    Number number;
    PenStatus status = read_number(cursor, &number);
    if (status != PENPLOT_OK) return status;
    *has_fraction |= number.has_fraction;
  }
}

// Returns the next of the numbers that scan_numbers has checked.
static int32_t next_value(Cursor *cursor) {
  Number number;
  skip_blanks_and(cursor, ',');
  read_number(cursor, &number);
  return number.value;
}

static void set_style(Plotter *plotter, int32_t pen, bool is_dashed) {
  if (pen != plotter->style.pen || is_dashed != plotter->style.is_dashed) plotter->is_in_stroke = false;
  plotter->style = (PenStyle){pen, is_dashed};
}

static void touch_paper(Plotter *plotter) {
  if (plotter->is_in_stroke || plotter->style.pen == 0) return;
  plotter->listener.start_stroke(plotter->listener.context, plotter->position, plotter->style);
  plotter->is_in_stroke = true;
}

static PenStatus move(Plotter *plotter, PenPoint to) {
  if (plotter->is_lost && (plotter->is_down || plotter->is_relative)) return PENPLOT_LOST_POSITION;
  if (plotter->is_relative) to = (PenPoint){plotter->position.x + to.x, plotter->position.y + to.y};
  if (!is_in_range(to.x) || !is_in_range(to.y)) return PENPLOT_OUT_OF_RANGE;
  if (plotter->is_down) touch_paper(plotter);
  if (plotter->is_in_stroke) plotter->listener.draw_to(plotter->listener.context, to);
  plotter->position = to;
  plotter->is_lost = false;
  return PENPLOT_OK;
}

// Follows PU, PD, PA or PR, whose second letter is `kind`.
static PenStatus plot(Plotter *plotter, char kind, Cursor *numbers, size_t count) {
  if (kind == 'U') plotter->is_down = plotter->is_in_stroke = false;
  if (kind == 'A' || kind == 'R') plotter->is_relative = kind == 'R';
  if (kind == 'D' && !plotter->is_down) {
    if (plotter->is_lost) return PENPLOT_LOST_POSITION;
    plotter->is_down = true;
    touch_paper(plotter);
  }
  for (; count > 0; count -= 2) {
    PenPoint to;
    to.x = next_value(numbers);
    to.y = next_value(numbers);
    PenStatus status = move(plotter, to);
    if (status != PENPLOT_OK) return status;
  }
  return PENPLOT_OK;
}

static PenStatus read_label(Plotter *plotter, Cursor *cursor) {
  const uint8_t *text = cursor->file + cursor->at;
  const uint8_t *end = memchr(text, PENPLOT_END_OF_LABEL, cursor->size - cursor->at);
  if (!end) return PENPLOT_CUT_SHORT;
  if (!plotter->is_lost) plotter->listener.start_label(plotter->listener.context, plotter->position);
  plotter->listener.add_text(plotter->listener.context, text, (size_t)(end - text));
  plotter->is_lost = true;
  plotter->is_in_stroke = false;
  cursor->at += (size_t)(end - text) + 1;
  return PENPLOT_OK;
}

static PenStatus read_instruction(Plotter *plotter, Cursor *cursor) {
  char name[3] = {0};
  for (int i = 0; i < 2; i++, cursor->at++) {
    if (peek(cursor) < 0) return PENPLOT_CUT_SHORT;
    if (!is_letter(peek(cursor))) return PENPLOT_NOT_AN_INSTRUCTION;
    name[i] = (char)(peek(cursor) & ~0x20);
  }
  if (strcmp(name, "LB") == 0) return read_label(plotter, cursor);
  if (!strstr(FOLLOWED, name) && !strstr(IGNORED, name)) return PENPLOT_UNSUPPORTED;

  Cursor numbers = *cursor;
  size_t count = 0;
  bool has_fraction = false;
  PenStatus status = scan_numbers(cursor, &count, &has_fraction);
  if (status != PENPLOT_OK || strstr(IGNORED, name)) return status;

  if (strcmp(name, "IN") == 0) {
    *plotter = (Plotter){.listener = plotter->listener, .style.pen = plotter->style.pen};
  } else if (strcmp(name, "DF") == 0) {
    plotter->is_relative = false;
    set_style(plotter, plotter->style.pen, false);
  } else if (strcmp(name, "LT") == 0) {
    set_style(plotter, plotter->style.pen, count > 0);
  } else if (strcmp(name, "SP") == 0) {
    int32_t pen = count > 0 ? next_value(&numbers) : 0;
    if (has_fraction || count > 1 || pen < 0) return PENPLOT_BAD_NUMBERS;
    set_style(plotter, pen, plotter->style.is_dashed);
  } else {
    if (has_fraction || count % 2 != 0) return PENPLOT_BAD_NUMBERS;
    return plot(plotter, name[1], &numbers, count);
  }
  return PENPLOT_OK;
}

PenStatus penplot_read(const uint8_t *file, size_t size, PenListener listener, size_t *offset) {
  Plotter plotter = {.listener = listener, .style.pen = 1};
  Cursor cursor = {file, size, 0};
  for (;;) {
    skip_blanks_and(&cursor, ';');
    if (peek(&cursor) < 0) return PENPLOT_OK;
    *offset = cursor.at;
    PenStatus status = read_instruction(&plotter, &cursor);
    if (status != PENPLOT_OK) return status;
  }
}
