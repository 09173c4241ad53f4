/* The page's layouts. A sheet asks for one by name, as in `@variant short { … }`, and the build writes
   its media query there. Tailwind is imported only for that, and gives the page no styles.

   The tests try both sides of each width here, so move `widths` in src/layout.tests along with one. */
@import "tailwindcss/theme.css" layer(theme);
@theme { --*: initial }

/* The house, the dial and the log have a column each, and the log scrolls by itself.
   src/layout.stet reads this line. */
@custom-variant wide (@media (width > 70rem));

/* Each of these four is narrower than the last, and has the rules of those before it too. */

/* The dial has one column, and the house lies over the log in the other. Notices cover the masthead. */
@custom-variant narrow (@media (width <= 70rem));

/* The log gives up some of its width to the dial. */
@custom-variant cramped (@media (width <= 48rem));

/* Everything is in one column. */
@custom-variant phone (@media (width <= 44rem));

/* Notices take the whole width. */
@custom-variant small-phone (@media (width < 40rem));

/* The dial stays on the left while the rest scrolls, as on a phone that's held sideways. It spans from
   `small-phone` to `wide`, so those change with it, and it wins over `phone` where both apply. */
@custom-variant short (@media (40rem <= width <= 70rem) and (height < 42rem));

/* The masthead, the house and the advice shrink, so that a turn needs no scrolling. */
@custom-variant compact {
  @variant phone { @slot; }
  @variant short { @slot; }
}

/* At any width, a finished game's column is too tall to stay in sight, and scrolls with the page. */
@custom-variant low (@media (height < 38rem));
