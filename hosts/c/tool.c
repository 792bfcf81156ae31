#include "tool.h"
#include <math.h>
#include <string.h>

// Finds the outline's top and bottom at x.
static void edges_at(const Outline *outline, int64_t x, double *top, double *bottom) {
  double across = 2.0 * x / outline->width - 1;
  double reach = sqrt(fmax(1 - across * across, 0)), middle = 0;
  if (outline->shape == CLOUD) reach *= 0.85 + 0.15 * fabs(cos(9 * across));
  if (outline->shape == LEANING) {
    reach *= 0.9;
    middle = -0.4 * across;
  }

  *top = (1 + middle - reach) * outline->height / 2;
  *bottom = (1 + middle + reach) * outline->height / 2;
}

// A slice has the room that's inside the outline at both of its sides, rounded inward.
lettering_Room outline_room_at(void *context, int64_t x) {
  double left_top, left_bottom, right_top, right_bottom;
  edges_at(context, x, &left_top, &left_bottom);
  edges_at(context, x + 1, &right_top, &right_bottom);
  return (lettering_Room){.top = ceil(fmax(left_top, right_top)), .bottom = floor(fmin(left_bottom, right_bottom))};
}

// Whether the text has U+FFFE or U+FFFF.
static bool has_noncharacter(lettering_Str text) {
  for (size_t i = 0; i + 3 <= text.size; i++) {
    if (memcmp(text.data + i, "\xef\xbf\xbe", 3) == 0 || memcmp(text.data + i, "\xef\xbf\xbf", 3) == 0) return true;
  }
  return false;
}

lettering_GlyphSizeOrNone font_measure(void *context, lettering_Str character, int64_t size, lettering_Role role) {
  (void)context;
  (void)role;
  unsigned char first = character.data[0];
  if (first < ' ' || has_noncharacter(character)) return (lettering_GlyphSizeOrNone){.is_some = false};
  return (lettering_GlyphSizeOrNone){.is_some = true, .value = {.width = first < 128 ? size / 2 : size, .height = size}};
}

lettering_Text text_of(const char *string) {
  return (lettering_Text){.data = string, .size = strlen(string), .capacity = 0};
}
