.entries li { align-items: start; flex-wrap: nowrap }
.entries div { min-width: 0; overflow-wrap: anywhere }
.entries p { margin: 0 }
.remark { white-space: pre-line }
.badge { flex: none }
