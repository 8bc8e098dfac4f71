.paper { display: flex; flex-direction: column; gap: 24px; max-width: 1080px; margin: 0 auto; padding: 28px 20px 64px }

header {
  display: flex;
  flex-wrap: wrap;
  align-items: end;
  gap: 12px 28px;
  padding-bottom: 14px;
  border-bottom: 2px solid var(--foreground);
}

hgroup { flex: 1 1 14rem; min-width: 0 }
hgroup p, dt { margin: 0; color: var(--muted-foreground); font-size: 0.8rem; letter-spacing: 0.06em; text-transform: uppercase }
h2 { margin: 0; font-size: 1.75rem; overflow-wrap: anywhere }
dl { display: flex; flex-wrap: wrap; gap: 8px 24px; margin: 0 }
dl div { display: block }
dd { margin: 0; font-size: 1.05rem; font-weight: 700 }

@media print {
  .paper { max-width: none; padding: 0 }
  button { display: none }
}
