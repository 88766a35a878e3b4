.uncopied-link { width: min(44rem, 100vw - 24px) }
label { margin-bottom: 12px }
textarea { max-height: 40dvh; word-break: break-all }

@media (max-width: 640px) {
  .uncopied-link { padding-inline: 14px }
}
