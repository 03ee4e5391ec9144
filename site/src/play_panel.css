.alert { margin: 0 }
.cheer { display: flex; justify-content: space-between; align-items: center; font: 1.2rem var(--font-heading) }
