/* The auditorium is dark in either mode, so that the missing seats stand out. */
.auditorium { display: grid; gap: 1.25rem; margin: 0; padding: 1.75rem; border-radius: 1rem; background: #2b1a4a; color: #e9e2f8 }
figcaption b { margin-inline-end: .25rem; font: 600 2.5rem/1 var(--font-heading); color: #fff }

.seats { display: flex; flex-wrap: wrap; gap: .55rem .45rem }
.seat { flex: none; width: 2rem; height: 2rem; border: 2px solid transparent; border-radius: 40% 40% 15% 15% }
.crowded { gap: .25rem }
.crowded .seat { width: .9rem; height: .9rem }
.seat-accepted { background: #fff }
.seat-drafted { border-color: #fff; background: linear-gradient(#8b6fd0 50%, #fff 50%) }
.seat-matched { background: #8b6fd0 }
.seat-missing { border: 2px dashed #ffc24b }

.legend { display: flex; flex-wrap: wrap; gap: .25rem 1rem; margin: 0; padding: 0; font-size: .85rem }
.legend li { display: flex; align-items: center; gap: .4rem; margin: 0 }
.legend .seat { width: .9rem; height: .9rem }

@media print { .auditorium { print-color-adjust: exact } }
