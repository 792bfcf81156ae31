// Stands in for the letterers' tool, which keeps the fonts and the balloons' outlines.
#ifndef TOOL_H
#define TOOL_H
#include "lettering.h"

typedef enum { OVAL, CLOUD, LEANING } Shape;

// A balloon whose bounding box has its top left corner at the origin.
typedef struct {
  Shape shape;
  int64_t width, height;
} Outline;

// The callback for lettering_Balloon_trace. Its context is an Outline.
lettering_Room outline_room_at(void *context, int64_t x);

// The callback for lettering_fit. Glyphs are square in either form, except that ASCII is half as
// wide, and the font lacks what an SVG file can't hold: control characters, U+FFFE and U+FFFF.
lettering_GlyphSizeOrNone font_measure(void *context, lettering_Str character, int64_t size, lettering_Role role);

// Lends a C string to the library.
lettering_Text text_of(const char *string);

#endif
