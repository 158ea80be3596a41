.journeys { flex: none; }
.row-link, .state { white-space: normal; text-align: left; }
.state { display: block; }
.waiting_for_colors, .waiting_for_belts { color: var(--caution); }
.delivered, .cancelled { color: var(--muted-foreground); }
