.player { --gap: 0.5rem 0.75rem; margin-top: 0.5rem; font-size: 0.85rem; }
.player .primary { min-width: 4.8rem; }
.player input { flex: 0 1 16rem; width: auto; min-width: 6rem; }
.player p { flex: 1 1 18rem; }
