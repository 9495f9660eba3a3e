/* A long timetable scrolls by itself, so that a refusal stays in sight. The padding is for the focus ring. */
ul { max-height: 50dvh; overflow-y: auto; margin-inline: -0.25rem; padding-inline: 0.25rem; scroll-padding-block: 1rem }

/* On a phone, the number of children would otherwise be cut off. */
small { white-space: normal }
small span { white-space: nowrap }
